// Decides which of a step's declared restarts begin its count again.
import ./day { Day }

pub data Restart { day: Day, reason: Text? }

// A count that hasn't begun can't begin again, and an early restart mustn't bring it forward. Such
// a restart still voids the marks before it.
pub fn Restart.moves_start(self, start: Day) -> Bool { @day > start }

// Returns the restarts that move the start, in the order that they happen.
pub fn restarts_after(start: Day, declared: [Restart]) -> List<Restart> {
  claim every restart in result { declared.has(restart) and restart.day > start }

  // So the count that stands is the one from the latest date, in whatever order they were declared.
  claim every restart in declared {
    restart.day <= if result.last() is some(latest) { latest.day } else { start }
  }

  declared.filter(restart => restart.moves_start(start)).sorted_by(restart => restart.day)
}
