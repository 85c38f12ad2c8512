# Notes

## Open questions
None.

## Rules that must always hold
1. A count of N days ends on exactly the Nth day that counts, and never on an excluded day.
2. A day that's excluded for several reasons is skipped only once.
3. A suspension pauses a count and loses none of the days already counted. A restart begins the
   count again from nothing, so nothing falls due before its restart. Every count that a restarted
   rule depends on starts on or after its restart.
4. No date is ever guessed. With no suitable day within the horizon the answer is an error, and so
   is the answer for every date that depends on it.
5. The day-by-day count shows each day once, and gives a reason for each day that it skips.
6. A new closure never shortens a count that uses court calendars only to leave days out. The list
   of moved deadlines has every deadline whose date changed, and no other.
7. No open deadline that's overdue, due within the window or without a date is ever missing from its
   court's agenda. Each appears once, and nothing else does.
8. A mark never changes a date or which deadlines `moved` lists, and never closes a deadline that
   restarted after it. An `archived` line is a mark too, and never changes another case.

## Other rules
Restarts and marks:
- A restart changes only the step that it names, and the steps that are derived from that one. If
  it's dated on or before the day that its step starts from, it moves no date.
- In judging whether a rule can be restarted, its date depends on an `if`'s date and both its
  branches, and on every argument that it passes to another rule, used or not. A count that it
  doesn't depend on may start anywhere.
- A mark is judged against every restart of its deadline, as that's now dated, whether it's written
  above the mark or below it. So a restart that's still to come already voids a mark in `agenda`, and
  a void mark stands again if an announcement brings a derived restart back to the mark's day, or
  before it.
- `met`, `waived` and `archived` can be names. In a case, each begins a mark, unless a colon follows
  it, when it lists the days of the court calendar that has that name.

Calendars and counts:
- In `A and B and C`, any two of one kind are refused, even if they aren't neighbors. A lone item in
  parentheses is still that item. An `and` inside parentheses is checked like any other.
- An announcement applies to every case in its courts, whether the case is written before or after it.
- A step that fails is an error even under `earlier of`, or as an argument that its rule doesn't use.

What `explain` shows:
- It shows a chain's steps with the case's names, and with arguments in place of parameters.
- It shows a dropped count up to the day before its restart, and says if it had already run out. A
  backward count inside a dropped rule is shown whole, if it reaches a day before the restart.
- Of a restart that moves no date, it says that it voids earlier marks, if the deadline has a date and
  a mark from before that restart. Otherwise it says that the restart has no effect.
- It says why a day isn't in B wherever `every day except B` leaves it out of a count, and not only
  under `closed` or `suspended`. A period follows, as in `not sittings and since 2027-01-01`.
- It shows only the first week of a search that found nothing.

Files and the command line:
- `moved` exits with 1 only if a deadline loses its date. It just counts those that had none already.
- A file after `--new` can't add cases, and can't also be one of the other files.
- No option but `--new` can be given twice.
- An accented letter in a name has to be one character. A separate combining accent is refused.
- A comment ends at any kind of line break, but the line number in a message counts only LF and CR LF.
