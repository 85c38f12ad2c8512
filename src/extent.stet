// How large a definition would be if each name in it were written out in full. That's what it costs
// to use, and a few lines that each name the last one twice could otherwise fill the memory.
import ./calendar { Calendar }
import ./tokens { Tokens }

const max_parts = 100_000
const max_nesting = 5000  // The stack has room for a rule, a calendar and a listing this deep.

pub data Extent { parts: Int, depth: Int }

// Refuses a definition that's too large, and points to the position `start`.
pub fn Extent.check(self, tokens: Tokens, start: Size) {
  if @parts > max_parts {
    fail tokens.error_at(
      start,
      "written out in full, this has more than {max_parts.with_commas()} parts",
    )
  }

  if @depth > max_nesting {
    fail tokens.error_at(
      start,
      "written out in full, this is nested more than {max_nesting.with_commas()} deep",
    )
  }
}

// Stops measuring once the calendar is known to be too large.
pub fn extent_of(calendar: Calendar) -> Extent {
  var extent = Extent { parts: 0, depth: 0 }
  measure(calendar, 1, edit extent)
  extent
}

fn measure(calendar: Calendar, depth: Int, edit extent: Extent) {
  match calendar {
    :either(left, right) | :both(left, right) | :except(left, right) => if extent.add_part(depth) {
      measure(left, depth + 1, edit extent)
      measure(right, depth + 1, edit extent)
    }
    :labeled(_, inner) => if extent.add_part(depth) { measure(inner, depth + 1, edit extent) }
    :pattern(_) | :listed(_) | :empty => { _ = extent.add_part(depth) }
    // Nobody wrote the index, so it counts as just the list that it stands for.
    :indexed(index) => measure(index.written, depth, edit extent)
  }
}

// Returns false if that part is one too many, or too deep.
fn Extent.add_part(edit self, depth: Int) -> Bool {
  @parts += 1
  @depth = max(@depth, depth)
  @parts <= max_parts and depth <= max_nesting
}
