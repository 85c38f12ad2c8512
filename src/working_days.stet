// Counts the days that are neither closed nor suspended for a case.
import ./book { Book, Case, closed, suspended }
import ./calendar { union }
import ./day { Day }

// Counts the working days after `today`, up to and including `due`.
pub fn working_days(book: Book, case: Case, today: Day, due: Day) -> Int {
  listed = book.listed_in(case.court, case.listings)
  days_off = union([listed.get(closed) else :empty, listed.get(suspended) else :empty])
  var count = 0
  for day in today + 1..=due {
    if not days_off.has(day) { count += 1 }
  }

  count
}
