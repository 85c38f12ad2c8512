// The day-by-day account of a count.
import ./count { Count, counted_before }
import ./day { Day }
import ./reasons { Reason, keeps_out, mentions, why_out }
import ./stream { Position, counts, date_at }

pub type Verdict = counted(number: Int) | skipped(reasons: List<Reason>)
pub data Entry { day: Day, verdict: Verdict }

spec fn is_right(entry: Entry, count: Count, at: Int) -> Bool {
  entry.day == date_at(count.walk, at) and match entry.verdict {
    :counted(number) =>
      counts(count.calendar, count.walk, at) and number == counted_before(count, at + 1)
    :skipped(reasons) => not counts(count.calendar, count.walk, at)
      and reasons.size > 0
      and every fact: Text {
        mentions(reasons, fact) == keeps_out(count.calendar, entry.day, fact)
      }
  }
}

// Returns one entry for each day of the count that's before the position `end`.
pub fn entries(count: Count, end: Position) -> List<Entry> {
  require count.from <= end
  claim result.size == end - count.from
  claim every i in 0..result.size { is_right(result[i], count, count.from + i) }

  var ledger = List<Entry>(), counted = 0
  for at in count.from..end {
    day = count.walk.day_at(at) else panic("a ledger covers only days that were searched")
    reasons = why_out(count.calendar, day)
    if reasons.is_empty() {
      counted += 1
      ledger.push(Entry { day, verdict: :counted(counted) })
    } else {
      ledger.push(Entry { day, verdict: :skipped(reasons) })
    }
  }

  ledger
}
