# Notes

## Open questions
None.

## Rules that must always hold
1. A count of N days ends on exactly the Nth day that counts, and never on an excluded day.
2. A day that's excluded for several reasons is skipped only once.
3. A suspension pauses a count and loses none of the days already counted. A restart begins the
   count again from nothing, so nothing falls due before its restart. Every count that a restarted
   rule depends on starts on or after its restart.
4. No date is ever guessed. With no suitable day within the horizon the answer is an error, and so
   is the answer for every date that depends on it.
5. The day-by-day count shows each day once, and gives a reason for each day that it skips.
6. A new closure never shortens a count that uses court calendars only to leave days out. The list
   of moved deadlines has every deadline whose date changed, and no other.
7. No open deadline that's overdue, due within the window or without a date is ever missing from its
   court's agenda. Each appears once, and nothing else does.
8. A mark never changes a date or which deadlines `moved` lists, and never closes a deadline that
   restarted after it. An `archived` line is a mark too, and never changes another case.
9. A file that worked before there were marks gives the same answers, even if it uses `met`,
   `waived` or `archived` as a name.

## Other rules
- A restart revives a count that had already run out, and `explain` says that it had.
- A rule that doesn't lead onward from its first argument can't be restarted. That includes one that
  counts backward, is capped by `earlier of`, or rolls back to a business day.
- For a restart, a rule's date depends on an `if`'s date and both its branches, and on every argument
  that it passes to another rule, used or not. A count that it doesn't depend on may start anywhere.
- The horizon bounds each search for the next suitable day, and not the length of a whole count.
- A suspension pauses a count of calendar days too, unless it's `ignoring suspensions`.
- Staff may count closed days, as in `2 closed days after X`. A new closure can shorten such a
  count, and `moved` then lists it as EARLIER.
- A restart dated on or before the day that its step starts from moves no date, but still voids
  earlier marks. `explain` says so if the deadline has a date, and a mark or an `archived` line from
  before that restart. Otherwise it says that the restart has no effect.
- A restart changes only the step that it names, and the steps that are derived from that one.
- A mark is void if it's dated before any restart that's declared for its deadline, whether that's
  written above the mark or below it, and whether or not it moves a date.
- A mark is judged against the restart's date as it now stands. So a void mark stands again if an
  announcement brings a derived restart forward, until it's no longer after the mark.
- Archiving doesn't close a deadline that has no date, or one that restarts afterward. An archived
  case that's stayed with no end stays on the agenda as NO DATE.
- A restart doesn't reopen the deadlines that are derived from its step. Their marks still stand.
- `agenda` ignores marks dated after today, but not restarts. So a restart that's still to come
  already voids the marks before it.
- In a case, `met:`, `waived:` or `archived:` lists days, if a court calendar has that name. Without
  the colon, the word begins a mark.
- `days` and `if X is in` look at just the calendar that's named. Unlike a count, they don't leave
  out suspended days, unless it says `except suspended`.
- An accented letter in a name has to be one character. A separate combining accent is refused.
- In `A and B and C`, any two of one kind are refused, even if they aren't neighbors. A lone item in
  parentheses is still that item. An `and` inside parentheses is checked like any other.
- Listings only add days. To reopen a day, use `except` where it was closed.
- An announcement applies to every case in its courts, whether the case is written before or after it.
- A step that fails is an error even under `earlier of`, or as an argument that its rule doesn't use.
- `moved` exits with 1 only if a deadline loses its date. It just counts those that had none already.
- A file after `--new` can't add cases, and can't also be one of the other files.
- No option but `--new` can be given twice.
- `explain` shows a chain's steps with the case's names, and with arguments in place of parameters.
- `explain` shows a dropped count up to the day before its restart. A backward count inside a dropped
  rule is shown whole, if it reaches a day before the restart.
- `explain` says why a day isn't in B wherever `every day except B` leaves it out of a count, and not
  only under `closed` or `suspended`. A period follows, as in `not sittings and since 2027-01-01`.
- `explain` shows only the first week of a search that found nothing.
- Dates run from 0000-01-01 to 9999-12-31 in the Gregorian calendar, with no time of day.
- Counts are in days. There are no terms in months or years.
- A comment ends at any kind of line break, but the line number in a message counts only LF and CR LF.
- Parentheses can be nested about 1,000 deep. With its names written out in full, a calendar or a
  rule can have 100,000 parts, nested 5,000 deep. `follow` can't take a case or a chain past 100,000
  steps.
