// Staff mark a deadline once they've dealt with it. This decides what its marks come to.
import ./day { Day }

pub type MarkKind = met | waived | archived
pub data Mark { kind: MarkKind, day: Day }

pub fn Mark.is_voided_by(self, restart: Day) -> Bool { @day < restart }

// An `archived` line. It's kept once, and not on each of the deadlines that it covers.
pub data Archiving { day: Day, steps_above: Size }

// All of a case's marks. No date is derived from them, so they're kept apart from its steps.
pub data Marks {
  by_step: List<List<Mark>> = [],  // Those that name each step, as far as the last that has any.
  archivings: List<Archiving> = [],
}

pub type Status =
  | unmarked
  | met(Day)
  | met_late(Day)
  | waived(Day)
  | archived(Day)
  | reopened  // It has marks, but they're all void.

// The mark has been made by today, and isn't void.
spec fn stands(mark: Mark, restart: Day?, today: Day) -> Bool {
  mark.day <= today and if restart is some(day) { day <= mark.day } else { true }
}

// The mark is the earliest of its kind that stands.
spec fn is_earliest(first: Mark, marks: [Mark], restart: Day?, today: Day) -> Bool {
  marks.has(first) and stands(first, restart, today) and every mark in marks {
    if mark.kind == first.kind and stands(mark, restart, today) { first.day <= mark.day }
  }
}

// What each status says of a deadline that has a date.
pub spec fn is_status(status: Status, marks: [Mark], due: Day, restart: Day?, today: Day) -> Bool {
  match status {
    :met(day) => is_earliest(Mark { kind: :met, day }, marks, restart, today) and day <= due
    :met_late(day) => is_earliest(Mark { kind: :met, day }, marks, restart, today) and day > due
    :waived(day) => is_earliest(Mark { kind: :waived, day }, marks, restart, today)
      and not any mark in marks { mark.kind is :met and stands(mark, restart, today) }
    :archived(day) => is_earliest(Mark { kind: :archived, day }, marks, restart, today)
      and not any mark in marks { mark.kind is :met | :waived and stands(mark, restart, today) }
    :reopened => (any mark in marks { mark.day <= today })
      and not any mark in marks { stands(mark, restart, today) }
    :unmarked => every mark in marks { mark.day > today }
  }
}

// `restart` is the day of the deadline's latest restart, which voids the marks before it.
pub fn status_of(marks: [Mark], due: Day, restart: Day?, today: Day) -> Status {
  claim is_status(result, marks, due, restart, today)

  made = marks.filter(mark => mark.day <= today)
  standing = made.filter(mark => not (restart is some(day) and mark.is_voided_by(day)))
  if earliest(standing, :met) is some(day) {
    return if day > due { :met_late(day) } else { :met(day) }
  }

  if earliest(standing, :waived) is some(day) { return :waived(day) }
  if earliest(standing, :archived) is some(day) { return :archived(day) }
  if made.is_empty() { :unmarked } else { :reopened }
}

fn earliest(marks: [Mark], kind: MarkKind) -> Day? {
  marks.filter(mark => mark.kind == kind).map(mark => mark.day).min()
}
