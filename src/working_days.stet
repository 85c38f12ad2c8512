// Counts the days that are neither closed nor suspended for a case. Thousands of cases share a
// court, and a window can be ten years long, so each court's days are looked at only once.
import ./book { Book, Case, CourtId, Listing, closed, suspended }
import ./calendar { Calendar, union }
import ./day { Day }

// `totals[n]` is how many of the n days after today are working days in the court.
data CourtDays { days_off: Calendar, totals: List<Int> = [0] }

pub type WorkingDays { book: read Book, today: Day, courts: Map<CourtId, CourtDays> = Map() }

pub fn WorkingDays.new(book: Book, today: Day) -> WorkingDays { WorkingDays { book, today } }

// Counts the case's working days after today, up to and including `due`.
pub fn WorkingDays.until(edit self, case: Case, due: Day) -> Int {
  if not @courts.has(case.court) {
    @courts[case.court] = CourtDays { days_off: court_days_off(@book, case.court) }
  }

  edit court = @courts[case.court]
  while @today + court.totals.size <= due {
    is_off = court.days_off.has(@today + court.totals.size)
    court.totals.push(court.totals[court.totals.size - 1] + if is_off { 0 } else { 1 })
  }

  count_outside(own_days_off(case.listings), court.totals, @today, due)
}

fn court_days_off(book: Book, court: CourtId) -> Calendar {
  listed = book.listed_in(court)
  union([listed.get(closed) else :empty, listed.get(suspended) else :empty])
}

fn own_days_off(listings: [Listing]) -> Calendar {
  union(listings.filter(it => it.name == closed or it.name == suspended).map(it => it.days))
}

// Adds up the court's working days in each stretch that's outside the case's own days off.
fn count_outside(days_off: Calendar, totals: [Int], today: Day, due: Day) -> Int {
  var count = 0, done = today
  while done < due {
    end = min(days_off.steady_until(done + 1), due)
    if not days_off.has(done + 1) { count += totals[end - today] - totals[done - today] }
    done = end
  }

  count
}
