// Counts the days that are neither closed nor suspended for a case. Thousands of cases share a
// court, and a window can be ten years long, so each court's days are looked at only once.
import ./book { Book, Case, CourtId, Listing, closed, inherits, lists, suspended }
import ./calendar { Calendar, includes, union }
import ./day { Day, last_day }

// The day is closed or suspended in the court, or by one of a case's listings.
spec fn is_off(book: Book, court: CourtId, listings: [Listing], day: Day) -> Bool {
  inherits(book.courts, Int(court), closed, day)
    or inherits(book.courts, Int(court), suspended, day)
    or lists(listings, closed, day)
    or lists(listings, suspended, day)
}

// The number of days after `today`, up to and including `due`, that aren't off.
spec fn tally(book: Book, court: CourtId, listings: [Listing], today: Day, due: Int) -> Int {
  decreases due - today

  if due <= today or due > last_day { return 0 }
  tally(book, court, listings, today, due - 1)
    + if is_off(book, court, listings, due) { 0 } else { 1 }
}

// `totals[n]` is how many of the n days after today are working days in the court.
data CourtDays { days_off: Calendar, totals: List<Int> = [0] }

spec fn CourtDays.is_for(self, book: Book, court: CourtId, today: Day) -> Bool {
  @totals.size > 0
    and (every day: Day { includes(@days_off, day) == is_off(book, court, [], day) })
    and every n, total in @totals { total == tally(book, court, [], today, today + n) }
}

pub type WorkingDays { book: read Book, today: Day, courts: Map<CourtId, CourtDays> = Map() }
  claim every court, days in @courts { days.is_for(@book, court, @today) }

pub fn WorkingDays.new(book: Book, today: Day) -> WorkingDays { WorkingDays { book, today } }

// Counts the case's working days after today, up to and including `due`.
pub fn WorkingDays.until(edit self, case: Case, due: Day) -> Int {
  claim result == tally(@book, case.court, case.listings, @today, due)
  claim identical(@book, old @book) and @today == old @today

  if not @courts.has(case.court) {
    @courts[case.court] = CourtDays { days_off: court_days_off(@book, case.court) }
  }

  edit court = @courts[case.court]
  while @today + court.totals.size <= due {
    added = if court.days_off.has(@today + court.totals.size) { 0 } else { 1 }
    court.totals.push(court.totals[court.totals.size - 1] + added)
  }

  // Add up the court's working days in each stretch that's outside the case's own days off.
  days_off = own_days_off(case.listings)
  var count = 0, done = @today
  while done < due {
    invariant count == tally(@book, case.court, case.listings, @today, done)

    stretch = days_off.stretch_at(done + 1)
    end = min(stretch.days.to, due)
    proof steady_stretch(@book, case, days_off, @today, done, end)
    if not stretch.is_in {
      count += court.totals[end - @today] - court.totals[done - @today]
    }

    done = end
  }

  count
}

fn court_days_off(book: Book, court: CourtId) -> Calendar {
  claim every day: Day { includes(result, day) == is_off(book, court, [], day) }

  listed = book.listed_in(court)
  union([listed.get(closed) else :empty, listed.get(suspended) else :empty])
}

fn own_days_off(listings: [Listing]) -> Calendar {
  claim every day: Day {
    includes(result, day) == (lists(listings, closed, day) or lists(listings, suspended, day))
  }

  union(listings.filter(it => it.name == closed or it.name == suspended).map(it => it.days))
}

// In a stretch that's all off for the case, it gains no working days. In one that has none of its
// own days off, it gains just its court's.
proof fn steady_stretch(book: Book, case: Case, own: Calendar, today: Day, done: Day, end: Day) {
  require today <= done < end
  require every day: Day {
    includes(own, day)
      == (lists(case.listings, closed, day) or lists(case.listings, suspended, day))
  }

  require every day: Day {
    if done < day <= end { includes(own, day) == includes(own, done + 1) }
  }

  decreases end - done
  claim tally(book, case.court, case.listings, today, end)
      - tally(book, case.court, case.listings, today, done)
    == if includes(own, done + 1) {
      0
    } else {
      tally(book, case.court, [], today, end) - tally(book, case.court, [], today, done)
    }

  if done + 1 < end { steady_stretch(book, case, own, today, done, end - 1) }
}
