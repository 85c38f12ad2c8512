# prazo

`prazo` works out court deadlines for a law firm whose cases are in courts with different holidays
and closures. Staff write their calendars, their rules for counting and their cases in text files.
The program reads those files and gives each deadline's date. It can also explain every day that it
skipped, list the deadlines that are still open, and say which ones a new closure moves.

## A first file

This is the whole of [examples/first.prazo](examples/first.prazo):

```prazo
# A calendar is a set of days. `closed` means the days on which a case's court is closed.
calendar weekend = saturday or sunday
calendar business = every day except closed

court santos {
  closed: weekend or march 9 as "Town holiday"
}

# A chain lists the deadlines that follow from one date.
chain judgment(published) {
  deadline appeal = 5 business days after published
  deadline reply = 3 business days after appeal
}

case "1001-27" in santos {
  follow judgment(2027-03-03)
}
```

From this folder, build the program with `stet release -o out/prazo`. Then ask for the deadlines:

```console
$ out/prazo deadlines examples/first.prazo
case     court   deadline  due
1001-27  santos  appeal    2027-03-11 Thu
1001-27  santos  reply     2027-03-16 Tue
```

## The other commands

`explain` shows a count day by day. Without `--case` and `--step`, it shows every count in the files.

```console
$ out/prazo explain examples/first.prazo --case 1001-27 --step appeal
Case 1001-27 in santos

deadline appeal = 5 business days after 2027-03-03
  2027-03-03 Wed  start, not counted
  2027-03-04 Thu  day 1 of 5
  2027-03-05 Fri  day 2 of 5
  2027-03-06 Sat  skipped: weekend
  2027-03-07 Sun  skipped: weekend
  2027-03-08 Mon  day 3 of 5
  2027-03-09 Tue  skipped: Town holiday
  2027-03-10 Wed  day 4 of 5
  2027-03-11 Thu  day 5 of 5
  => 2027-03-11 Thu
```

`agenda` lists each open deadline that has no date, is overdue, or falls due within `--days` calendar
days of `--today`. That can be from 0 to 3660 days, and is 7 if you leave it out.

```console
$ out/prazo agenda examples/first.prazo --today 2027-03-08 --days 14
case     court   deadline  left            due
1001-27  santos  appeal    2 working days  2027-03-11 Thu
1001-27  santos  reply     5 working days  2027-03-16 Tue

2 open: 0 overdue, 0 with no date.
```

A deadline is open unless it has a date and a [mark](#marks) that isn't void, such as a filing or an
[`archived` line](#archiving-a-case). Marks dated after today are ignored. `--court` keeps to one
court and those under it. The working days left are those after today, up to and including the due
date, that are neither closed nor suspended for that case.

`moved` says what an announcement changes. Suppose that the court announces this, which is in
[examples/flood.prazo](examples/flood.prazo):

```prazo
announce in santos {
  closed: 2027-03-04 to 2027-03-05 as "Flood"
}
```

```console
$ out/prazo moved examples/first.prazo --new examples/flood.prazo
case     court   deadline  change        was             now
1001-27  santos  appeal    4 days later  2027-03-11 Thu  2027-03-15 Mon
1001-27  santos  reply     2 days later  2027-03-16 Tue  2027-03-18 Thu

2 of 2 deadlines moved.
```

Announcements are named last, each after a `--new` of its own. Once you've seen what one moves, add
its file to the others.

`days` lists the next days of a calendar, which is a good way to check one.

```console
$ out/prazo days examples/first.prazo --calendar business --court santos --from 2027-03-05 -n 3
2027-03-05 Fri
2027-03-08 Mon
2027-03-10 Wed
```

Every command takes several files, and reads them in the order given. For a fuller sample, with
Brazilian holidays and rules, read examples/calendars.prazo, examples/rules.prazo and
examples/cases.prazo, and name those three in place of examples/first.prazo.

A search for the next suitable day looks at 3,660 days, or as many as `--horizon` says, and then
gives an error. This horizon bounds each search, and not the length of a whole count. The exit code
is 1 if a date couldn't be derived (the others are still printed), 2 for a mistake in the input, and
3 if the output couldn't be written.

## Limits to watch for

These can hide a deadline, or give it a date that you didn't mean:

- **No holidays or legal rules are built in.** Those in [examples/](examples) are samples, so check
  them against each court's own calendar.
- **`moved` doesn't list a deadline that opens or closes without its date moving.** That happens when
  a closure moves the date of a restart across a mark. Run `agenda` again after an announcement.
- **A restart doesn't reopen the deadlines that are derived from its step.** Their dates may move, but
  their marks still stand, so check them yourself. A reply that was waived or archived stays off the
  agenda when the appeal before it restarts, and so does `deadline appeal = ends` when `ends` does.
- **A mistyped year in a mark or a restart gets no warning.** A filing that's dated a year early still
  closes its deadline, and a restart that's dated a year late puts it off for a year.
- **An announcement can't call off a holiday, and one that tries is accepted.** It can only add days,
  so `closed: holidays except 2027-04-21` reopens nothing. Write the `except` where the day was
  closed.
- **A suspension with no end can make a backward count overdue at once,** unless the count is
  `ignoring suspensions`. It passes back over the whole suspension, and ends before that began. A
  forward count that meets the same suspension gets no date.
- **`and` isn't checked between names or combinations in parentheses.** So `carnaval and semana_santa`
  is accepted, and has no days. To list days, write `or`.
- **`days` and `if X is in` don't leave out suspended days,** as a count does. They look at just the
  calendar that's named, so add `except suspended` if you mean that.

These are less serious:

- A deadline with no date stays on the agenda as NO DATE, whatever its marks. That includes one in an
  archived case that's stayed with no end.
- A count through a court's listed dates, such as its sessions, names them all on each day that
  `explain` skips. With hundreds of dates, those lines are very long.
- Counts are in days, so there are no terms in months or years. Dates run from 0000-01-01 to
  9999-12-31 in the Gregorian calendar, with no time of day.
- A count of business days goes day by day. A firm of 20,000 cases usually takes about a second, but
  takes longer if each of them has such a count that runs for years.
- Parentheses can be nested about 1,000 deep. With its names written out in full, a calendar or a
  rule can have 100,000 parts, nested 5,000 deep. `follow` can't take a case or a chain past 100,000
  steps.
- `--help` exits with 101, and not 3, if it can't be written.

## The language

`#` begins a comment, and line breaks don't matter. A name is defined once, before it's used. It has
letters, with or without accents, digits and `_`.

### Calendars

```
calendar weekend = saturday or sunday
calendar holidays = april 21 as "Tiradentes" or easter - 2 as "Good Friday"
calendar business = every day except closed
```

| Write | For |
|-|-|
| `every day`, `monday`, `second sunday`, `last friday` | days that recur daily, weekly or monthly |
| `july 9`, `july`, `december 20 to january 20` | days that recur each year |
| `easter`, `easter - 47`, `easter + 60` | movable feasts |
| `2027-03-04`, `2027-03-04 to 2027-03-08` | fixed dates, with both ends included |
| `A or B` | the days that are in either. This is how to list days |
| `A and B` | only the days that are in both, as in `friday and march` |
| `A except B` | the days of A that aren't in B |
| `A since DATE`, `A until DATE` | A, only while it's in force |
| `A as "text"` | the reason to print for those days |

Mixing `or`, `and` and `except` needs parentheses. `since`, `until` and `as` go in that order, and
apply to just the item before them.

Two slips would close fewer days than were meant, so they're refused:

- An `and` that joins two items of one kind: fixed dates, plain weekdays, yearly days or months, or
  Easter days. Ranges count, even if they overlap, as do items with `since`, `until` or `as`. Write
  `or`. Names and parenthesized combinations aren't looked into.
- `until` straight after a single fixed date. Write `2027-03-04 to 2027-03-05`.

### Courts

```
court calendar short_hours
court state {
  closed: weekend or holidays
  suspended: december 20 to january 20 as "Recess"
}
court city under state { short_hours: easter - 46 }
announce in state { closed: 2027-03-04 as "Flood" }
```

`closed` and `suspended` are *court calendars*: in a rule, they mean the days that the case's court
lists, with those of the courts above it. `court calendar` declares another. `announce` adds days to
one or more courts, which are separated by commas. Suspended days pause every count. Closed days
matter to the counts whose calendar leaves them out, as `business` does.

### Rules, chains and cases

```
rule term(notice, length: number) {
  date ends = length business days after notice
  date due = first (business except short_hours) day on or after ends
}

chain judgment(available) {
  date notice = first business day after available ignoring suspensions
  deadline appeal = term(notice, 15)
  deadline reply = term(appeal, 15)
}

case "1001-27" in city {
  follow judgment(2027-02-01)
  suspended: 2027-03-15 to 2027-03-19 as "Settlement talks"
  restart appeal on 2027-03-02 as "Motion for clarification"
}
```

A step is `date NAME = …`, or `deadline NAME = …` if `deadlines`, `agenda` and `moved` should list it.
Below, X, Y and Z are dates or the names of earlier steps.

| A step can be | Which is |
|-|-|
| `X` | that date |
| `15 business days after X`, or `before X` | a count through a calendar, leaving out X |
| `15 business days on or after X`, or `on or before X` | the same, where X may be day 1 |
| `10 days after X`, `first friday after X` | a count of every day, and a count of one |
| any count, and then `ignoring suspensions` | a count that isn't paused |
| `earlier of X and Y`, `later of X and Y` | one of the two |
| `if X is in CALENDAR then Y else Z` | a choice. The other branch isn't needed |
| `term(X, 15)` | the last step of a rule |

- A **rule** gives one date, and a **chain** gives several. Their parameters are dates, unless they're
  marked `: number`, and the first is always a date.
- `follow` adds a chain's steps to a case, or to another chain. With `follow judgment(X) as again`,
  they're named `again.appeal` and so on.
- `restart STEP on X` does a forward count or a rule again, with X as the count's start or the rule's
  first argument. The latest restart stands, even if the earlier count had run out.
- A rule can be restarted only if it leads onward from its first argument: by forward counts, other
  such rules, one side of `later of`, or both sides of `earlier of` or `if`. Every count that its
  date depends on, even in a rule that it uses, has to start from a date that leads onward too. So a
  count may start from the later of two arguments, but not from just the second. For any other rule,
  write its steps in the case or in a chain, and restart the count itself.
- A case can list days of its own, as a court does.

### Marks

```
case "1002-27" in city {
  follow judgment(2027-02-01)
  met appeal on 2027-02-22
  waived reply on 2027-03-01
}
```

`met` records a filing, and `waived` a decision not to file. A mark goes in a case, below the
deadline that it names, and its date is written out. A deadline may have several. A mark is void if
it's dated before any restart of that deadline, even one that moves no date. A deadline with no date
ignores its marks. The due date is followed by the first of these that applies:

| After the date | For |
|-|-|
| `, met DATE` | the earliest `met` that isn't void, or `, met LATE DATE` if that's after the due date |
| `, waived DATE` | the earliest `waived` that isn't void |
| `, archived DATE` | the earliest `archived` line below the deadline that isn't void |
| `, reopened` | a deadline whose marks are all void |

### Archiving a case

```
case "0907-26" in city {
  follow judgment(2026-08-03)
  archived on 2026-09-01
}
```

`archived` says that the firm finished with a case that day. It's a mark on every deadline that's
written above it, followed ones included, so they leave the agenda whether they're overdue or not yet
due. It goes only in a case, which may have several, and its date is written out. A deadline stays
open if it's written below the line, if it restarts after that date, or if it has no date.

## What's proved and what's tested

Stet's compiler proves the statements below for every possible input, where a test tries only some.
The proofs cover the middle of the job. They begin once the files have been read, and end before
anything is printed. They're about runs that finish, so they don't show that a run always does, how
long it takes, or that it never runs out of stack.

### What's proved

**Counting days**

- A count of N days ends on exactly the Nth day that its calendar has.
- A count gives an error if it meets a whole horizon with no suitable day before it's done, and at no
  other time. No day outside the years 0000 to 9999 is suitable.
- Leaving out a day that was already left out moves nothing, and nor does leaving out one after the
  count's end. Leaving out more days never makes a count shorter.
- A suspension pauses a count, which loses none of the days that it had already counted.

**Explaining a count**

- The day-by-day count has each day once and in order, and numbers the counted days correctly. That
  it stops on the right day is only tested.
- Each skipped day has a reason, and each reason is true of that day.
- The reasons are the parts of the calendar that keep the day out, or their labels, and nothing else.
  A day that's closed by `A except B` is put down to A. But if A is just `every day`, with or without
  `since` or `until`, the reasons say why the day isn't in B, unless a label or a name stands for it.

**A case's dates**

- A case is closed or suspended on just the days that are listed by the case, its court and the
  courts above it. The same goes for any court calendar that you declare.
- An announcement adds its days to the courts that it names and those under them, and to no others.
- The program rearranges a court's lists of days to search them faster. That adds and loses no day.
- Each date, in a case or inside a rule, is what its step says. A count uses that case's court
  calendars, and leaves out the suspended days unless it's `ignoring suspensions`.
- A step means the same in a case that follows a chain as it does in the chain, with each parameter
  standing for its argument.
- Each of a case's deadlines gets a date or an error, in the order that they're written.
- A date that depends on an error is an error. The only other cause of one is a search that finds
  nothing.
- A restarted step is done afresh from its latest restart, or from its own start if that's later. So
  a restarted count has its whole length still to run, and nothing falls due before its restart.
  Every count that a restarted rule's date depends on starts on or after the restart.

**What an announcement moves**

- `moved` finds every deadline whose date changed, was lost or was gained, and no other, with its
  old and new dates. It calls a move EARLIER just when it is.
- When a court lists more days, a count from the same start never gets shorter, provided that it
  uses court calendars only to leave days out, as `business` does. A deadline can still come
  earlier, by a backward count, a count of closed days, or an `if` that goes the other way.

**Marks and the agenda**

- A deadline is met, met late, waived, archived or reopened just as [Marks](#marks) says. The agenda
  ignores marks that are dated after today.
- A mark never closes a deadline that restarts after it.
- An `archived` line marks the deadlines above it in its own case, and no other step. Once its day
  has come, it leaves none of them open, except one that has no date or restarts after that day.
- Marks and `archived` lines play no part in deriving a date, or in which deadlines `moved` finds.
- The agenda finds each open deadline that's overdue, due within the window or without a date, in the
  court that's asked for and those under it. It finds each once, and nothing else. Sorting loses
  none, and puts those with no date first and the rest by date.
- The number of working days left is the number of days after today, through the due date, that are
  neither closed nor suspended for the case.

A programmer can find the exact words for a case's dates in [src/meaning.stet](src/meaning.stet), and
list every claim with `stet prove --list-claims`.

### What's only tested

- **Reading the files is only tested.** That includes what each name stands for, where a chain's steps
  go in a case, which deadline a mark is put on, and which steps are above an `archived` line.
- **So is refusing a file,** for a misworded `and` or `until`, a definition that's too large, or a
  restart on a date that depends on the restarted step. The search for such a circle is proved to miss
  none, but its use is only tested. So is the rule that no good restart is refused.
- **The days of each pattern are only tested,** such as those of `last friday` or `easter`, which is
  tried in every year. So is a pattern's wording in a reason. The proofs take both as given.
- **Printing is only tested.** That covers the layout of the tables and the day-by-day count, the
  names in a formula, a count that a restart dropped, what's said of a restart that moves no date, the
  wording and place of a mark, and the wording of errors. It also covers that labels keep their
  wording, and that rearranging a court's lists keeps each day's reasons, in their order.
- **The last steps of `moved` and `agenda` are only tested.** For `moved`, those are listing each
  deadline just once, the number of days that it moved, and the totals. For `agenda`, they're making
  the rows, the order of ties, saying OVERDUE or TODAY, and the totals.
- **The command line, the exit codes and the `days` command are only tested.**

Two rules are checked on every run: that a court's parent is defined before it, and that a step has
restarts only if [it can be restarted](#rules-chains-and-cases).

The tests compare `deadlines`, `agenda`, `explain` and `moved` with a second, much simpler program on
thousands of random firms. Those have nested courts, every kind of pattern and step, rules, chains,
restarts, marks and `archived` lines. They also time `deadlines`, `agenda` and `moved` on 20,000
cases, with long or endless stays, counts of five years, and 2,000 closures on file. To run the proofs
and the tests, use `stet prove` and `stet test --scripts`.

[NOTES.md](NOTES.md) has the rules that must always hold, and the smaller ones that aren't given here.
