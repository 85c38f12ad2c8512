// Everything that the firm's files define.
import ./calendar { Calendar, includes, is_listed, union }
import ./calendar_syntax { Calendars }
import ./chain { Chain }
import ./day { Day }
import ./index { indexed_union }
import ./marks { Mark, Marks }
import ./rule { Rule }
import ./steps { Step }

// Every court has these two calendars, and staff can declare more.
pub const closed = "closed"
pub const suspended = "suspended"

// Days that are added to a court calendar, as in `closed: july 9`.
pub data Listing { name: Text, days: Calendar }

pub type CourtId = index of Book.courts

// A court also has all the listings of its parent, which was defined before it.
pub data Court { name: Text, parent: CourtId?, listings: List<Listing> }

// A case's listings, such as a stay, apply to it alone.
pub data Case { court: CourtId, listings: List<Listing>, steps: List<Step>, marks: Marks }

// The mark was written with that step's name.
pub spec fn Case.names(self, index: Size, mark: Mark) -> Bool {
  index < @steps.size and @marks.by_step.get(index) is some(named) and named.has(mark)
}

// The step is a deadline, and there's an `archived` line with that date below it.
pub spec fn Case.archives(self, index: Size, day: Day) -> Bool {
  @steps.get(index) is some(step)
    and step.is_deadline
    and any line in @marks.archivings { line.day == day and line.steps_above > index }
}

// A step has its own marks, one for each `archived` line that covers it, and no others.
pub spec fn Case.all_marks(self, index: Size) -> [Mark] {
  claim every mark: Mark {
    result.has(mark)
      == (@names(index, mark) or (mark.kind is :archived and @archives(index, mark.day)))
  }

  step = @steps.get(index) else return []
  (@marks.by_step.get(index) else [])
    + @marks.archivings
      .filter(line => step.is_deadline and line.steps_above > index)
      .map(line => Mark { kind: :archived, day: line.day })
}

// Returns a step's own marks and, if it's a deadline, one for each `archived` line below it.
pub fn Case.marks_of(self, index: Size) -> List<Mark> {
  claim result == @all_marks(index)

  step = @steps[index]
  below = @marks.archivings.filter(line => step.is_deadline and index < line.steps_above)
  (@marks.by_step.get(index) else []) + below.map(line => Mark { kind: :archived, day: line.day })
}

pub type Book {
  pub calendars: Calendars = Map(),
  pub court_calendars: Set<Text> = Set(),
  pub readonly courts: List<Court> = [],
  pub rules: Map<Text, Frozen<Rule>> = Map(),
  pub chains: Map<Text, Chain> = Map(),
  pub cases: Map<Text, Case> = Map(),
}
  // No court is under itself.
  claim every id, court in @courts {
    if court.parent is some(parent) { Int(parent) < id }
  }

// One of the listings adds the day to the court calendar of that name.
pub spec fn lists(listings: [Listing], name: Text, day: Day) -> Bool {
  any listing in listings { listing.name == name and includes(listing.days, day) }
}

// The court lists the day, or one of the courts above it does.
pub spec fn inherits(courts: [Court], court: Int, name: Text, day: Day) -> Bool {
  decreases court

  if not 0 <= court < courts.size { return false }
  lists(courts[court].listings, name, day)
    or (courts[court].parent is some(parent)
      and Int(parent) < court
      and inherits(courts, Int(parent), name, day))
}

// The court is one of those named, or is under one of them.
pub spec fn is_under(courts: [Court], court: Int, named: [CourtId]) -> Bool {
  decreases court

  if not 0 <= court < courts.size { return false }
  named.any(id => Int(id) == court)
    or (courts[court].parent is some(parent)
      and Int(parent) < court
      and is_under(courts, Int(parent), named))
}

pub fn Book.new() -> Book {
  var book = Book {}
  book.add_court_calendar(closed)
  book.add_court_calendar(suspended)
  book
}

pub fn Book.add_court_calendar(edit self, name: Str) {
  @court_calendars.add(name)
  @calendars[name] = :listed(name)
}

pub fn Book.add_court(edit self, take court: Court) {
  require if court.parent is some(parent) { Int(parent) < @courts.size }
  claim @courts == old @courts + [court]

  @courts.push(court)
}

// Adds the listings to each of the named courts, and so to those under them.
pub fn Book.announce(edit self, named: [CourtId], listings: [Listing]) {
  claim @courts.size == old @courts.size
  claim every id, was in old @courts {
    @courts[id].name == was.name and @courts[id].parent == was.parent
  }

  claim every id, was in old @courts {
    every name: Text, day: Day {
      lists(@courts[id].listings, name, day)
        == (lists(was.listings, name, day)
          or (named.any(court => Int(court) == id) and lists(listings, name, day)))
    }
  }

  claim every id in 0..@courts.size {
    every name: Text, day: Day {
      inherits(@courts, id, name, day)
        == (inherits(old @courts, id, name, day)
          or (is_under(old @courts, id, named) and lists(listings, name, day)))
    }
  }

  for court in named { @courts[court].listings.extend(listings) }
}

// Merges each court's listings into one for each court calendar. Every case gathers the listings
// above it, and this keeps that quick however many announcements are on file.
pub fn Book.merge_listings(edit self) {
  claim @courts.size == old @courts.size
  claim every id, was in old @courts {
    @courts[id].name == was.name and @courts[id].parent == was.parent
  }

  claim every id in 0..@courts.size {
    every name: Text, day: Day {
      inherits(@courts, id, name, day) == inherits(old @courts, id, name, day)
    }
  }

  for edit court in @courts { court.listings = merged(court.listings) }
}

fn merged(listings: [Listing]) -> List<Listing> {
  claim every name: Text, day: Day { lists(result, name, day) == lists(listings, name, day) }

  var parts = Parts()
  gather(edit parts, listings)
  unite(parts, indexed_union).map((name, days) => Listing { name, days })
}

pub fn Book.court_named(self, name: Str) -> CourtId? {
  CourtId.at(@courts, try @courts.find_where(court => court.name == name))
}

// Returns true if the court is `other`, or is under it.
pub fn Book.is_within(self, court: CourtId, other: CourtId) -> Bool {
  claim result == is_under(@courts, Int(court), [other])

  lineage = @lineage(court)
  prove every at in reverse 0..lineage.size {
    lineage[at..].has(other) == is_under(@courts, Int(lineage[at]), [other])
  }

  lineage.has(other)
}

// Returns the days of each court calendar: those of a court, those of the courts above it, and any
// that a case adds.
pub fn Book.listed_in(self, court: CourtId, added: [Listing] = []) -> Map<Text, Calendar> {
  claim every name: Text, day: Day {
    is_listed(result, name, day)
      == (inherits(@courts, Int(court), name, day) or lists(added, name, day))
  }

  var parts = Parts()
  lineage = @lineage(court)
  for at, each_court in reverse lineage {
    invariant every name: Text, day: Day {
      has_day(parts, name, day)
        == (at < lineage.size and inherits(@courts, Int(lineage[at]), name, day))
    }

    gather(edit parts, @courts[each_court].listings)
  }

  gather(edit parts, added)
  unite(parts, union)  // This is done for each case, so an index would cost more than it saved.
}

// Returns a court, then its parent, and so on to the top.
fn Book.lineage(self, court: CourtId) -> List<CourtId> {
  claim result.size > 0 and result[0] == court
  claim every at, id in result {
    Int(id) < @courts.size and @courts[id].parent == result.get(at + 1)
  }

  var lineage: List<CourtId> = [court]
  while @courts[lineage[lineage.size - 1]].parent is some(parent) { lineage.push(parent) }
  lineage
}

// The pieces of each court calendar, by its name.
type Parts = Map<Text, List<Calendar>>

spec fn has_day(parts: Parts, name: Text, day: Day) -> Bool {
  parts.get(name) is some(pieces) and any piece in pieces { includes(piece, day) }
}

fn gather(edit parts: Parts, listings: [Listing]) {
  claim every name: Text, day: Day {
    has_day(parts, name, day) == (has_day(old parts, name, day) or lists(listings, name, day))
  }

  for at, listing in listings {
    invariant every name: Text, day: Day {
      has_day(parts, name, day)
        == (has_day(old parts, name, day) or lists(listings[..at], name, day))
    }

    parts.get_or_insert(listing.name, []).push(listing.days)
  }
}

// Makes one calendar of each name's pieces. `join` has to give the days that are in any of them,
// and the claim is proved for each one that's passed.
fn unite(parts: Parts, join: fn([Calendar]) -> Calendar) -> Map<Text, Calendar> {
  claim every name: Text, day: Day { is_listed(result, name, day) == has_day(parts, name, day) }

  Map.of_pairs(parts.map((name, days) => (name, join(days))))
}
