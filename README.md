# prazo

A small language for court deadlines. You combine endless calendars, write your own rules for notice
and counting, and list your cases. `prazo` derives each case's chain of deadlines, explains every
skipped day, says which deadlines a new closure moves, and prints a daily agenda of those still open.

Build it with `stet release -o out/prazo`. Each command reads its files in the order given.

```
$ FILES="examples/calendars.prazo examples/rules.prazo examples/cases.prazo"

$ out/prazo deadlines $FILES | head -n 4
case     court      deadline       due
1001-27  sao_paulo  clarification  2027-01-22 Fri, waived 2027-01-21
1001-27  sao_paulo  appeal         2027-02-11 Thu, met 2027-02-10
1001-27  sao_paulo  reply          2027-03-05 Fri

$ out/prazo agenda $FILES --today 2027-03-05 --days 21
case     court      deadline   left             due
1004-27  santos     witnesses  OVERDUE          2027-03-03 Wed
1001-27  sao_paulo  reply      TODAY            2027-03-05 Fri
1003-27  tjrj       answer     4 working days   2027-03-11 Thu
1002-27  santos     appeal     12 working days  2027-03-23 Tue, reopened

4 open: 1 overdue, 0 with no date.

$ out/prazo explain $FILES --case 1004-27 --step fees
Case 1004-27 in santos

deadline fees = 3 business days after 2027-02-04
  2027-02-04 Thu  start, not counted
  2027-02-05 Fri  day 1 of 3
  2027-02-06 Sat  skipped: weekend
  2027-02-07 Sun  skipped: weekend
  2027-02-08 Mon  skipped: Carnaval
  2027-02-09 Tue  skipped: Carnaval
  2027-02-10 Wed  day 2 of 3
  2027-02-11 Thu  day 3 of 3
  => 2027-02-11 Thu, met LATE 2027-02-12

$ out/prazo moved $FILES --new examples/flood.prazo
case     court   deadline   change          was             now
1002-27  santos  appeal     6 days later    2027-03-23 Tue  2027-03-29 Mon, reopened
1002-27  santos  reply      4 days later    2027-04-16 Fri  2027-04-20 Tue
1004-27  santos  witnesses  2 days EARLIER  2027-03-03 Wed  2027-03-01 Mon

3 of 12 deadlines moved.

$ out/prazo days $FILES --calendar 'closed except weekend' --court santos --from 2027-01-07 -n 3
2027-01-26 Tue
2027-02-08 Mon
2027-02-09 Tue
```

`agenda` lists each open deadline that has no date, is overdue, or falls due within `--days` calendar
days of `--today` (0 to 3660, by default 7). A deadline is open unless it has a date and a
[mark](#marks) that isn't void, such as an [`archived` line](#archiving-a-case). Marks dated after
today are ignored. `--court` keeps to one court and those under it. The working days left are those
after today, up to and including the due date, that are neither closed nor suspended for that case.

Announcements are named last, each after a `--new` of its own. Once you've seen what one moves, add
its file to the others. A search for the next suitable day looks at 3,660 days, or as many as
`--horizon` says, and then gives an error. The exit code is 1 if a date couldn't be derived (the
others are still printed), 2 for a mistake in the input, and 3 if the output couldn't be written.

No holidays or legal rules are built in. Those in [examples/](examples) are samples, to be checked
against each court's own calendar.

## The language

`#` begins a comment, and line breaks don't matter. A name is defined once, before it's used. It has
letters, with or without accents, digits and `_`.

### Calendars

```
calendar weekend = saturday or sunday
calendar holidays = april 21 as "Tiradentes" or easter - 2 as "Good Friday"
calendar business = every day except closed
```

| Write | For |
|-|-|
| `every day`, `monday`, `second sunday`, `last friday` | days that recur daily, weekly or monthly |
| `july 9`, `july`, `december 20 to january 20` | days that recur each year |
| `easter`, `easter - 47`, `easter + 60` | movable feasts |
| `2027-03-04`, `2027-03-04 to 2027-03-08` | fixed dates, with both ends included |
| `A or B` | the days that are in either. This is how to list days |
| `A and B` | only the days that are in both, as in `friday and march` |
| `A except B` | the days of A that aren't in B |
| `A since DATE`, `A until DATE` | A, only while it's in force |
| `A as "text"` | the reason to print for those days |

Mixing `or`, `and` and `except` needs parentheses. `since`, `until` and `as` go in that order, and
apply to just the item before them.

Two slips would close fewer days than were meant, so they're refused:

- An `and` that joins two items of one kind: fixed dates, plain weekdays, yearly days or months, or
  Easter days. Ranges count, even if they overlap, as do items with `since`, `until` or `as`. Write
  `or`. **Names and parenthesized combinations aren't looked into,** so `carnaval and semana_santa`
  is accepted, and has no days.
- `until` straight after a single fixed date. Write `2027-03-04 to 2027-03-05`.

### Courts

```
court calendar short_hours
court state {
  closed: weekend or holidays
  suspended: december 20 to january 20 as "Recess"
}
court city under state { short_hours: easter - 46 }
announce in state { closed: 2027-03-04 as "Flood" }
```

`closed` and `suspended` are *court calendars*: in a rule, they mean the days that the case's court
lists, with those of the courts above it. `court calendar` declares another. `announce` adds days to
one or more courts, which are separated by commas. Suspended days pause every count. Closed days
matter to the counts whose calendar leaves them out, as `business` does.

### Rules, chains and cases

```
rule term(notice, length: number) {
  date ends = length business days after notice
  date due = first (business except short_hours) day on or after ends
}

chain judgment(available) {
  date notice = first business day after available ignoring suspensions
  deadline appeal = term(notice, 15)
  deadline reply = term(appeal, 15)
}

case "1001-27" in city {
  follow judgment(2027-02-01)
  suspended: 2027-03-15 to 2027-03-19 as "Settlement talks"
  restart appeal on 2027-03-02 as "Motion for clarification"
}
```

A step is `date NAME = …`, or `deadline NAME = …` if `deadlines`, `agenda` and `moved` should list it.
Below, X, Y and Z are dates or the names of earlier steps.

| A step can be | Which is |
|-|-|
| `X` | that date |
| `15 business days after X`, or `before X` | a count through a calendar, leaving out X |
| `15 business days on or after X`, or `on or before X` | the same, where X may be day 1 |
| `10 days after X`, `first friday after X` | a count of every day, and a count of one |
| any count, and then `ignoring suspensions` | a count that isn't paused |
| `earlier of X and Y`, `later of X and Y` | one of the two |
| `if X is in CALENDAR then Y else Z` | a choice. The other branch isn't needed |
| `term(X, 15)` | the last step of a rule |

- A **rule** gives one date, and a **chain** gives several. Their parameters are dates, unless they're
  marked `: number`, and the first is always a date.
- `follow` adds a chain's steps to a case, or to another chain. With `follow judgment(X) as again`,
  they're named `again.appeal` and so on.
- `restart STEP on X` does a forward count or a rule again, with X as the count's start or the rule's
  first argument. The latest restart stands, even if the earlier count had run out.
- A rule can be restarted only if it leads onward from its first argument: by forward counts, other
  such rules, one side of `later of`, or both sides of `earlier of` or `if`. Every count that its
  date depends on, even in a rule that it uses, has to start from a date that leads onward too. So a
  count may start from the later of two arguments, but not from just the second. For any other rule,
  write its steps in the case or in a chain, and restart the count itself.
- A case can list days of its own, as a court does.

### Marks

```
case "1002-27" in city {
  follow judgment(2027-02-01)
  met appeal on 2027-02-22
  waived reply on 2027-03-01
}
```

`met` records a filing, and `waived` a decision not to file. A mark goes in a case, below the
deadline that it names, and its date is written out. A deadline may have several. A mark is void if
it's dated before any restart of that deadline, even one that moves no date. A deadline with no date
ignores its marks. The due date is followed by the first of these that applies:

| After the date | For |
|-|-|
| `, met DATE` | the earliest `met` that isn't void, or `, met LATE DATE` if that's after the due date |
| `, waived DATE` | the earliest `waived` that isn't void |
| `, archived DATE` | the earliest `archived` line below the deadline that isn't void |
| `, reopened` | a deadline whose marks are all void |

**After a restart, check the deadlines that are derived from that step.** Their dates may move, but
they aren't reopened. A reply that was waived or archived stays off the agenda when the appeal before
it restarts, and so does `deadline appeal = ends` when `ends` does.

### Archiving a case

```
case "0907-26" in city {
  follow judgment(2026-08-03)
  archived on 2026-09-01
}
```

`archived` says that the firm finished with a case that day. It's a mark on every deadline that's
written above it, followed ones included, so they leave the agenda whether they're overdue or not yet
due. It goes only in a case, which may have several, and its date is written out. A deadline stays
open if it's written below the line, if it restarts after that date, or if it has no date.

## What's proved and what's tested

The proofs begin after the files are read, and end before anything is printed. They're about runs
that finish. They don't show that a run always does, how long it takes, or that it never runs out of
stack.

Proved, for any one count through any calendar:

- A count of N days ends on exactly the Nth day that its calendar has.
- It gives an error if, and only if, it meets a whole horizon with no suitable day before it's done.
  (There are no suitable days outside the years 0000 to 9999.)
- Excluding a day that was already excluded, or one after the count's end, changes nothing.
  Excluding more days never makes it end in fewer days.
- A suspension pauses it, and loses none of the days already counted.
- The day-by-day count has each day once and in order, and numbers the counted days correctly. That
  it stops on the right day is only tested.
- Each skipped day has a reason, and each reason is true of that day. The reasons name the parts of
  the calendar that keep the day out, or their labels, and no other parts. A day that's closed by
  `every day except B`, with or without `since` or `until`, gets the reasons that it isn't in B,
  unless a label or a name stands for it. For any other A, `A except B` is put down to A alone.

Proved, for any case ([src/meaning.stet](src/meaning.stet) has the exact words):

- Its court calendars have the days that are listed by the case, its court and the courts above it,
  and no others. An announcement adds its days to the courts that it names and those under them, and
  to no others. Merging a court's listings, and indexing them by date, changes none of its days.
- Each date, in the case or inside a rule, is what its step says. A count uses that case's court
  calendars, and leaves out the suspended days unless it's `ignoring suspensions`.
- A restarted step is done afresh from its latest restart, or from its own start if that's later. So
  a restarted count has its whole length still to run, and nothing falls due before its restart.
  Every count that a restarted rule's date depends on starts on or after the restart.
- A date that depends on an error is an error. The only other cause of one is a search that finds
  nothing.
- A step that's copied from a chain means what it does in the chain, with each parameter standing
  for its argument.
- Each of the case's deadlines gets a date or an error, in the order that they're written.
- `moved` finds every deadline whose date changed, was lost or was gained, and no other, with its
  old and new dates. It calls a move EARLIER just when it is.
- When a court lists more days, a count from the same start never gets shorter, provided that it
  uses court calendars only to leave days out, as `business` does. A deadline can still come
  earlier: by a backward count, a count of closed days, or an `if` that goes the other way.

Proved, for marks and the agenda:

- A deadline is met, met late, waived, archived or reopened just as [Marks](#marks) says. The agenda
  ignores marks that are dated after today.
- A mark never closes a deadline that restarts after it. But if the restart is on a derived date, a
  closure can move it across the mark, and so close or reopen the deadline. `moved` won't list that
  unless the due date changes too.
- An `archived` line marks the deadlines above it in its own case, and no other step. Once its day
  has come, it leaves none of them open, except one that has no date or restarts after that day.
- Marks and `archived` lines play no part in deriving a date, or in which deadlines `moved` finds.
- The agenda finds each open deadline that's overdue, due within the window or without a date, in the
  court that's asked for and those under it. It finds each once, and nothing else. Sorting loses
  none, and puts those with no date first and the rest by date.
- The count of working days left is the number of days after today, through the due date, that are
  neither closed nor suspended for the case.

Only tested:

- Refusing a misworded `and` or `until`.
- Reading the language, including which courts, steps and arguments its names stand for, and where a
  chain's steps are put. That includes which deadline a mark is put on, and which steps are above an
  `archived` line.
- That a step can't be restarted on a date that depends on it, and that no good restart is refused.
  The search for such a circle is proved to miss none, but its use is only tested.
- The limits on a definition's size, which keep a run within the stack.
- Which days each pattern has, such as `last friday` or `easter` (tested in every year), and how a
  pattern is worded in a reason. The proofs take both as given.
- That labels keep their wording on the way from a file to a count, and that merging and indexing
  keep each day's reasons, in their order.
- That `moved` lists each deadline just once, how many days it says that one moved, and its totals.
- Turning the agenda's deadlines into rows, the order of its ties, when it says OVERDUE or TODAY, and
  its totals. How a mark is worded in each command, and which line of `explain` has it. What
  `explain` says of a restart that moves no date.
- The command line, exit codes, the `days` command, the wording of errors, and laying out the tables
  and the day-by-day count, including the names in a formula and a count that a restart dropped.

Checked at run time: a court's parent exists before it, and only a forward count, or a rule that
leads onward and keeps no count, has restarts.

The tests compare `deadlines`, `agenda`, `explain` and `moved` with a plain model on thousands of
random firms, which have nested courts, every kind of pattern and step, rules, chains, restarts, marks
and `archived` lines. They also time `deadlines`, `agenda` and `moved` on 20,000 cases, with long or
endless stays, counts of five years, and 2,000 closures on file. Each takes about a second. A count
of business days still goes day by day, so 20,000 of those that each run for years take longer.

[NOTES.md](NOTES.md) has the smaller rules.
