// Everything that the firm's files define.
import ./calendar { Calendar, union }
import ./calendar_syntax { Calendars }
import ./chain { Chain }
import ./steps { Rule, Step }

// Every court has these two calendars, and staff can declare more.
pub const closed = "closed"
pub const suspended = "suspended"

// Days that are added to a court calendar, as in `closed: july 9`.
pub data Listing { name: Text, days: Calendar }

pub type CourtId = index of Book.courts

// A court also has all the listings of its parent, which was defined before it.
pub data Court { name: Text, parent: CourtId?, listings: List<Listing> }

// A case's listings, such as a stay, apply to it alone.
pub data Case { court: CourtId, listings: List<Listing>, steps: List<Step> }

pub data Book {
  calendars: Calendars = Map(),
  court_calendars: Set<Text> = Set(),
  courts: List<Court> = [],
  rules: Map<Text, Frozen<Rule>> = Map(),
  chains: Map<Text, Chain> = Map(),
  cases: Map<Text, Case> = Map(),
}

pub fn Book.new() -> Book {
  var book = Book {}
  book.add_court_calendar(closed)
  book.add_court_calendar(suspended)
  book
}

pub fn Book.add_court_calendar(edit self, name: Str) {
  @court_calendars.add(name)
  @calendars[name] = :listed(name)
}

pub fn Book.court_named(self, name: Str) -> CourtId? {
  CourtId.at(@courts, try @courts.find_where(court => court.name == name))
}

// Returns the days of each court calendar: those of a court, those of the courts above it, and any
// that a case adds.
pub fn Book.listed_in(self, court: CourtId, added: [Listing] = []) -> Map<Text, Calendar> {
  var lineage: List<CourtId> = [court]
  while @courts[lineage[lineage.size - 1]].parent is some(parent) { lineage.push(parent) }

  var parts = Map<Text, List<Calendar>>()
  for each_court in reverse lineage {
    for listing in @courts[each_court].listings {
      parts.get_or_insert(listing.name, []).push(listing.days)
    }
  }

  for listing in added { parts.get_or_insert(listing.name, []).push(listing.days) }

  Map.of_pairs(parts.map((name, days) => (name, union(days))))
}
