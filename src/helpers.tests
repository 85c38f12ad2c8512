import time
import ./day { Day }

// Reads a date such as "2027-01-09".
pub fn on(text: Str) -> Day {
  date = time.Date.parse(text) else panic("a test's date is valid")
  date.day_number()
}
