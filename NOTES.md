# Notes

## Open questions
The spec is a short brief, so these were decided here. A lawyer should confirm them.

- **Does a restart revive a count that had already run out?** Here it does. A motion for
  clarification is often decided long after the first term would have ended, so the restart is
  taken as declared, and the day-by-day count says that the earlier one had run out.
- **What should a restart do to a rule that might not count from its first argument?** Here it's
  refused, as for a rule that uses `portal` or counts backward. Running it again could keep the old
  count, and leave the deadline before the restart. This also refuses a term that's capped by
  `earlier of`, or that rolls back to a business day. A rule could instead name the count to restart.
- **What does the search horizon measure?** Here it's the longest search for the *next* suitable
  day, and not the length of a whole count. It's 3,660 days unless `--horizon` says otherwise.
- **Does a suspension pause a count of calendar days too?** Here it pauses every count, unless the
  rule says `ignoring suspensions`.
- **Should staff be able to count closed days?** They can, as in `2 closed days after X`, and a new
  closure then adds a day that counts. Rule 6's "never shortens" can't hold for such a count, since
  rule 1 fixes its end. It isn't refused, and `moved` lists it as EARLIER.

## Rules that must always hold
1. A count of N days ends on exactly the Nth day that counts, and never on an excluded day.
2. A day that's excluded for several reasons is skipped only once.
3. A suspension pauses a count and loses none of the days already counted. A restart begins the
   count again from nothing, so nothing falls due before its restart.
4. No date is ever guessed. With no suitable day within the horizon the answer is an error, and so
   is the answer for every date that depends on it.
5. The day-by-day count shows each day once, and gives a reason for each day that it skips.
6. A new closure never shortens a count, and the list of moved deadlines has every deadline whose
   date changed, and no other.

## Other rules
- A restart dated on or before the day that its step starts from does nothing, and `explain` says so.
- A restart changes only the step that it names, and the steps that are derived from that one.
- `days` and `if X is in` look at just the calendar that's named. Unlike a count, they don't leave
  out suspended days, unless it says `except suspended`.
- An accented letter in a name has to be one character. A separate combining accent is refused.
- Listings only add days. To reopen a day, use `except` where it was closed.
- An announcement applies to every case in its courts, whether the case is written before or after it.
- A step that fails is an error even under `earlier of`, or as an argument that its rule doesn't use.
- `moved` exits with 1 only if a deadline loses its date. It just counts those that had none already.
- A file after `--new` can't add cases, and can't also be one of the other files.
- No option but `--new` can be given twice.
- `explain` shows a chain's steps with the case's names, and with arguments in place of parameters.
- `explain` shows a dropped count up to the day before its restart. A backward count inside a dropped
  rule is shown whole, if it reaches a day before the restart.
- `explain` shows only the first week of a search that found nothing.
- Dates run from 0000-01-01 to 9999-12-31 in the Gregorian calendar, with no time of day.
- Counts are in days. There are no terms in months or years.
- A comment ends at any kind of line break, but the line number in a message counts only LF and CR LF.
- Parentheses can be nested about 1,000 deep. With its names written out in full, a calendar or a
  rule can have 100,000 parts, nested 5,000 deep. `follow` can't take a case or a chain past 100,000
  steps.
