// Staff mark a deadline once they've dealt with it. This decides what its marks come to.
import ./day { Day }

pub type MarkKind = met | waived
pub data Mark { kind: MarkKind, day: Day }

pub type Status =
  | unmarked
  | met(Day)
  | met_late(Day)
  | waived(Day)
  | reopened  // It has marks, but they're all void.

// `restart` is the day of the deadline's standing restart, which voids the marks before it.
pub fn status_of(marks: [Mark], due: Day, restart: Day?) -> Status {
  standing = marks.filter(mark => not (restart is some(day) and mark.day < day))
  if earliest(standing, :met) is some(day) {
    return if day > due { :met_late(day) } else { :met(day) }
  }

  if earliest(standing, :waived) is some(day) { return :waived(day) }
  if marks.is_empty() { :unmarked } else { :reopened }
}

fn earliest(marks: [Mark], kind: MarkKind) -> Day? {
  marks.filter(mark => mark.kind == kind).map(mark => mark.day).min()
}
