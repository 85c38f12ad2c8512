// Years of closures are on file, and only a few are near any one day. An index sorts them by date,
// so that the others are never looked at.
import ./calendar { Calendar, Stretch, includes, union }
import ./day { Day, Period, all_time, first_day, last_day }

// With fewer dated parts than this, it's as quick to test them all.
const fewest_indexed = 8

// The parts are kept as they were written too, since that's the order of their reasons.
pub type Index { pub readonly written: Calendar, tree: Tree }
  claim every day: Day { tree_includes(@tree, day) == includes(@written, day) }

// A fork has the parts that are in force on both sides of its cut, and passes on the others.
type Tree = leaf(Calendar) | fork(across: Calendar, cut: Day, before: Box<Tree>, after: Box<Tree>)

spec fn tree_includes(tree: Tree, day: Day) -> Bool {
  match tree {
    :leaf(days) => includes(days, day)
    :fork(across, cut, before, after) => includes(across, day)
      or if day < cut { tree_includes(before, day) } else { tree_includes(after, day) }
  }
}

// Returns the days that are in any of the parts, as `union` does, but quick to look up.
pub fn indexed_union(parts: [Calendar]) -> Calendar {
  claim every day: Day {
    includes(result, day) == any part in parts { includes(part, day) }
  }

  written = union(parts)
  if parts.size < fewest_indexed { return written }

  // `fill` doesn't look inside an index, so a court calendar has to stay out of one. Halving the
  // list lets the rest be indexed. It's cut where `union` cuts it, to keep the same extent.
  if written.depends_on_court() {
    middle = parts.size / 2
    return union([indexed_union(parts[..middle]), indexed_union(parts[middle..])])
  }

  bounded = parts.map(part => Bounded { days: part, bounds: bounds_of(part) })
  if bounded.count(part => part.bounds != all_time) < fewest_indexed { return written }
  :indexed(Frozen.of(Index { written, tree: tree_of(bounded) }))
}

pub fn Index.has(self, day: Day) -> Bool {
  claim result == includes(@written, day)

  @tree.has(day)
}

pub fn Index.stretch_at(self, day: Day) -> Stretch {
  claim result.days.has(day)
  claim every other: Day {
    if result.days.has(other) { includes(@written, other) == result.is_in }
  }

  @tree.stretch_at(day)
}

fn Tree.has(self, day: Day) -> Bool {
  claim result == tree_includes(self, day)

  match self {
    :leaf(days) => days.has(day)
    :fork(across, cut, before, after) => across.has(day)
      or if day < cut { before.has(day) } else { after.has(day) }
  }
}

fn Tree.stretch_at(self, day: Day) -> Stretch {
  claim result.days.has(day)
  claim every other: Day {
    if result.days.has(other) { tree_includes(self, other) == result.is_in }
  }

  match self {
    :leaf(days) => days.stretch_at(day)
    :fork(across, cut, before, after) => {
      first = across.stretch_at(day)
      if first.is_in { return first }
      second = if day < cut {
        before.stretch_at(day).limited_to(Period { from: first_day, to: cut - 1 })
      } else {
        after.stretch_at(day).limited_to(Period { from: cut, to: last_day })
      }

      if second.is_in { second } else { second.limited_to(first.days) }
    }
  }
}

data Bounded { days: Calendar, bounds: Period }

// Each cut halves the span of days that its parts are spread over, so the tree is at most 23 deep.
fn tree_of(parts: [Bounded]) -> Tree {
  proved require every part in parts { is_bounded_by(part.days, part.bounds) }
  claim every day: Day {
    tree_includes(result, day) == any part in parts { includes(part.days, day) }
  }

  first_end = parts.map(part => part.bounds.to).min() else return :leaf(:empty)
  last_start = parts.map(part => part.bounds.from).max() else return :leaf(:empty)
  if last_start <= first_end { return :leaf(union(parts.map(part => part.days))) }
  cut = first_end + (last_start - first_end).ceil_div(2)
  across = parts.filter(part => part.bounds.from < cut <= part.bounds.to)
  :fork(
    union(across.map(part => part.days)),
    cut,
    Box.of(tree_of(parts.filter(part => part.bounds.to < cut))),
    Box.of(tree_of(parts.filter(part => cut <= part.bounds.from))),
  )
}

spec fn is_bounded_by(calendar: Calendar, period: Period) -> Bool {
  every day: Day {
    if includes(calendar, day) { period.has(day) }
  }
}

// Returns a period that has all of the calendar's days. It's never empty, even if they are, or
// `tree_of` would put the part on both sides of every cut.
fn bounds_of(calendar: Calendar) -> Period {
  claim is_bounded_by(calendar, result) and result.from <= result.to

  match calendar {
    :pattern(:span(from, to)) if from <= to => Period { from, to }
    :either(left, right) => {
      (a, b) = (bounds_of(left), bounds_of(right))
      Period { from: min(a.from, b.from), to: max(a.to, b.to) }
    }
    :both(left, right) => {
      shared = bounds_of(left).overlap(bounds_of(right))
      Period { ..shared, to: max(shared.from, shared.to) }
    }
    :except(inner, _) | :labeled(_, inner) => bounds_of(inner)
    :indexed(index) => bounds_of(index.written)
    :pattern(_) | :listed(_) | :empty => all_time
  }
}
