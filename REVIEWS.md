# Reviews

## 2027-01-09, at d260ec4

No wrong date was found. There are two bugs, and six gaps for the owner to decide.

### What was tried
- `deadlines`, `moved` and `agenda` agreed with a separately written model on 1,500 random firms
  (24,000 deadlines, with nested courts, a rule, restarts, marks and `archived` lines). Easter agreed
  with another algorithm in the years 1 to 9999.
- 12,000 damaged copies of the samples, some cut short or with dates in 0000 and 9999, gave no panic.
- Pipes, links, a file named twice, other encodings, a full disk, bad options and 20,000 files were
  all handled properly. So were restarts on the same day, and `#` or `}` inside a label.
- Large firms, with up to 2,000 past closures, and the gaps that README.md and NOTES.md name.

### Bug 1: a suspension or a closure with no end makes a large firm's run take minutes
A state has 200 past one-day suspensions on file, and a court is suspended until further notice:

```
python3 - > firm <<'END'
import datetime as d
for i in range(200): print(f'announce in tjsp {{ suspended: {d.date(2026,12,1)-d.timedelta(weeks=i)} }}')
for i in range(20000): print(f'case "{i}" in santos {{ follow judgment(2027-03-01) }}')
END
echo 'announce in santos { suspended: every day since 2027-03-04 }' > stay
out/prazo agenda examples/calendars.prazo examples/rules.prazo firm stay --today 2027-03-05
```

**Right:** a few seconds. Without `stay` it takes 1.7 s, and README.md gives about a second for a firm
of this size. Staff run the agenda each morning for as long as the suspension lasts.

**Seen:** the right rows, after 147 s in the release build. `moved … firm --new stay` took 149 s.
With `closed:` for `suspended:` in `stay`, the agenda took 163 s. On 10,000 cases with no past
announcements at all, `moved` took 7.6 s for that closure, and 0.4 s for the sample flood.

### Bug 2: a day is "skipped: every day", which explains nothing
A court that sits only on some days is naturally written like this:

```
calendar business = every day except closed
calendar sittings = monday or wednesday
court c { closed: every day except sittings }
case "1" in c { deadline a = 1 business day after 2027-03-01 }
```

**Right:** `explain` says why Tuesday is skipped, as in `skipped: not sittings`. That's what it says
for a count through `sittings` itself. SPEC.md has "every skipped day explained", and so does rule 5.

**Seen:** `2027-03-02 Tue  skipped: every day`, though the next day is counted. The date is right.

### For the owner to decide
Each of these follows README.md or NOTES.md, and could hurt a user. The first three use
`calendar business = every day except closed` and `court c { closed: saturday or sunday }`.

1. **A closure can take an open deadline off the agenda, and `moved` doesn't mention it.** This is
   NOTES.md's second open question. The last ticket says that a void mark shouldn't stand again
   because a closure was announced.
   ```
   case "1" in c {
     deadline brief = 15 business days after 2027-03-01
     date list = 5 business days before 2027-03-17
     restart brief on list
     met brief on 2027-03-09
   }
   ```
   `brief` is `2027-03-31 Wed, reopened`. After `announce in c { closed: 2027-03-12 }` it's
   `2027-03-31 Wed, met 2027-03-09`. Its date is the same, so `moved` doesn't list it. A closure can
   reopen a deadline just as quietly, by moving an early restart past a mark. Should `moved` list
   deadlines that open or close?
2. **A restart in an archived case leaves the later deadlines off the agenda.** Take
   `deadline appeal = 15 business days after 2027-01-04`, `deadline reply = 15 business days after appeal`,
   `archived on 2027-02-01` and `restart appeal on 2027-03-01`. The appeal is reopened, but the reply,
   now due 2027-04-12, stays archived. That's as settled, but one `archived` line now does it to a
   whole chain, and only README.md warns of it.
3. **An archived case that's stayed with no end never leaves the agenda.** Take
   `deadline appeal = 15 business days after 2027-03-01`, `suspended: every day since 2027-03-05` and
   `archived on 2027-03-08`. It's listed as NO DATE, and `agenda` exits with 1, every day. No mark can
   clear it. This is NOTES.md's first open question.
4. **A mistyped year hides a deadline, with no warning.** `met appeal on 2026-03-10` closes an appeal
   whose count starts on 2027-03-01. `restart appeal on 2028-02-03` takes one that's overdue since
   February 2027 off the agenda of 2027-03-18.
5. **An announcement can't call off a holiday, and trying to is accepted.** With the samples,
   `announce in santos { closed: national_holidays except 2027-04-21 }` moves nothing, since listings
   only add days. `3 business days after 2027-04-19` stays on the 23rd, a day later than was meant.
6. **`explain` says "no effect" of an early restart that voids a mark,** and so is the very reason
   that the deadline is reopened.

## 2027-01-09, a second review, at 5c83c59

No new bug was found, and no wrong date. Bug 1 above is wider than it was described, and there are
five more gaps for the owner to decide. The code hasn't changed, so all of the above is still open.

### What was tried
- `explain`, `explain --step`, `deadlines` and `days` agreed with a separately written model on 7,930
  random files (62,000 steps). They had every kind of pattern and step, chains that follow chains,
  prefixes, mixed parameters, restarts, short horizons, names such as `met`, `number` and `closed`,
  and comments or line breaks between any two words. Each line of a case's own count was compared,
  but not the wording of its reasons. Another 2,070 files were refused for a circular restart, and
  weren't compared.
- The deepest rules and calendars, with a restart, ran through `explain`, `agenda` and `moved`.
- `moved` took 7 s and 1.1 GB on 200,000 cases in 15,000 courts.
- A reader that waits 40 s, a closed output, a file name that isn't UTF-8, `--today` at and past each
  end of time, and the program piped into itself were all handled properly.
- Announcements and rules as staff might word them, and long counts, which gave what follows.

### More on bug 1: it doesn't need a suspension with no end
A long stay with an end is slow too, as when a firm's cases all wait for a higher court's ruling:

```
python3 - > firm <<'END'
import datetime as d
for i in range(200): print(f'announce in tjsp {{ suspended: {d.date(2026,12,1)-d.timedelta(weeks=i)} }}')
for i in range(20000): print(f'case "{i}" in santos {{ follow judgment(2027-03-01) suspended: 2027-03-04 to 2032-03-04 }}')
END
out/prazo deadlines examples/calendars.prazo examples/rules.prazo firm
```

**Right:** a few seconds. The 200 past suspensions touch no count, and without them the output is the
same and takes 1.4 s.

**Seen:** 71 s in the release build, and as long for `agenda`. Two more inputs, on 20,000 cases:
- With no stay, and just `deadline limitation = 1825 days after 2027-03-01` in each case, the past
  suspensions take `agenda` from 0.6 s to 36 s.
- With no suspensions, `follow judgment(2027-03-01)` in each case, and a calendar of 1,200 dated
  holidays, `deadlines` takes 7 s if the court lists them, and 18 s if `business` names them itself.

### More for the owner to decide
Each of these follows README.md or NOTES.md, and could hurt a user. They use the samples.

7. **Two closed days that are joined by `and` close nothing, with no warning.** For
   `announce in santos { closed: 2027-03-04 and 2027-03-05 }`, `moved` says `0 of 12 deadlines moved.`
   and exits with 0. With `or`, 1004-27's `witnesses` falls due two days earlier, so staff would miss
   it. `and` means the days that are in both, but README.md calls it only a combination. Should a
   listing that can have no day be refused?
8. **`DATE until DATE` is just its first day, with no warning.** For
   `announce in santos { closed: 2027-03-04 until 2027-03-05 }`, `moved` gives a likely-looking list,
   in which `witnesses` is due on 2027-03-02. With `to`, which is what was meant, it's 2027-03-01.
9. **A rule with `later of` can be restarted without its count beginning again.**
   ```
   rule answer(served, hearing) {
     date ends = 15 business days after hearing
     date due = later of served and ends
   }
   case "1" in santos {
     deadline a = answer(2027-03-01, 2027-03-02)
     restart a on 2027-03-15
   }
   ```
   It's due on 2027-03-23, with the restart or without. `explain` says "the count above is dropped",
   and then counts the same days again. With a restart on 2027-04-15, it's due that very day.
   README.md allows this, by "one side of `later of`", but SPEC.md and rule 3 say that a restart
   begins the count again. Should it be refused, as other rules that would lose a restart are?
10. **A suspension with no end makes a backward count overdue at once.**
    `deadline witnesses = 5 business days before 2027-06-01` in `santos` is due on 2027-05-24. After
    `announce in santos { suspended: every day since 2027-03-04 }`, the agenda of 2027-03-04 has it as
    OVERDUE, due 2027-02-25, a week before the suspension began. A forward count gets NO DATE.
11. **A count through a court's listed dates names every one of them on each skipped day.** Take
    `court calendar sessions`, 300 weekly lines such as `announce in tjsp { sessions: 2027-03-10 }`,
    and `first sessions day after 2027-03-04`. Each skipped day's line in `explain` has 4,825
    characters: `skipped: not 2027-12-01; not 2027-11-24; …`. It's true, but nobody could read it.
