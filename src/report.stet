// What the commands print.
import ./day { show_day }
import ./stream { Stream, describe_stop }

// Text for standard output, and a message if some of the dates in it couldn't be derived.
pub data Report { text: Text, error: Text? = none }

// Lists the first days of a stream.
pub fn list_days(take days: Stream, how_many: Int) -> Report {
  var text = ""
  for _ in 0..how_many {
    match days.next() {
      :day(day) => text.add("{show_day(day)}\n")
      :stopped(limit) => {
        return Report { text, error: describe_stop(limit, days.walk, days.position, days.horizon) }
      }
    }
  }

  Report { text }
}
