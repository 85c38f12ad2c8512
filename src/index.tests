import random
import ./extent { extent_of }
import ./reasons { why_in, why_out }

// The parts overlap, touch and repeat, and some have no start, no end or no days at all.
fn random_part(edit rng: random.Rng, name: Str) -> Calendar {
  from = rng.below(60)
  span = Calendar.pattern(:span(from, from + rng.below(4)))
  mondays = Calendar.pattern(:weekly(:monday))
  match rng.below(9) {
    0 => mondays.within(:pattern(:span(from, last_day)))
    1 => mondays.within(:pattern(:span(first_day, from)))
    2 => span.within(:pattern(:span(30, 40)))
    3 => union([span, :pattern(:span(30, 30))])
    4 => span.without(mondays)
    else => span.with_label(name)
  }
}

test "an index has the days, the reasons and the size of the list as it was written" (seed: u64) {
  var rng = random.new(seed), parts: List<Calendar> = [:pattern(:weekly(:friday))]
  for at in 0..fewest_indexed + rng.below(20) { parts.push(random_part(edit rng, "{at}")) }
  (indexed, written) = (indexed_union(parts), union(parts))
  expect indexed is :indexed(_) and extent_of(indexed) == extent_of(written)
  for day in -5..70 {
    expect indexed.has(day) == written.has(day)
    expect indexed.stretch_at(day).is_in == written.has(day)
    expect why_in(indexed, day) == why_in(written, day)
    expect why_out(indexed, day) == why_out(written, day)
  }
}

test "a long list that names a court calendar still gets the court's days" {
  parts = List.filled_by(20, i => Calendar.pattern(:span(i, i))) + [:listed("closed")]
  listed: Map<Text, Calendar> = Map.of_pairs([("closed", Calendar.pattern(:span(50, 50)))])
  expect indexed_union(parts).fill(listed).has(each(0, 19, 50))
  expect extent_of(indexed_union(parts)) == extent_of(union(parts))
}

test "the first and the last day that there are can be indexed" {
  days = [first_day, first_day + 1, -1, 0, 1, 2, last_day - 1, last_day]
  indexed = indexed_union(days.map(day => Calendar.pattern(:span(day, day))))
  expect indexed is :indexed(_) and days.all(day => indexed.has(day))
  expect not indexed.has(each(first_day + 2, 3, last_day - 2))
}
