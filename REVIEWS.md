# Reviews

## 2027-01-09, at d260ec4

No wrong date was found. There are two bugs, and six gaps for the owner to decide.

### What was tried
- `deadlines`, `moved` and `agenda` agreed with a separately written model on 1,500 random firms
  (24,000 deadlines, with nested courts, a rule, restarts, marks and `archived` lines). Easter agreed
  with another algorithm in the years 1 to 9999.
- 12,000 damaged copies of the samples, some cut short or with dates in 0000 and 9999, gave no panic.
- Pipes, links, a file named twice, other encodings, a full disk, bad options and 20,000 files were
  all handled properly. So were restarts on the same day, and `#` or `}` inside a label.
- Large firms, with up to 2,000 past closures, and the gaps that README.md and NOTES.md name.

### Bug 1: a suspension or a closure with no end makes a large firm's run take minutes
A state has 200 past one-day suspensions on file, and a court is suspended until further notice:

```
python3 - > firm <<'END'
import datetime as d
for i in range(200): print(f'announce in tjsp {{ suspended: {d.date(2026,12,1)-d.timedelta(weeks=i)} }}')
for i in range(20000): print(f'case "{i}" in santos {{ follow judgment(2027-03-01) }}')
END
echo 'announce in santos { suspended: every day since 2027-03-04 }' > stay
out/prazo agenda examples/calendars.prazo examples/rules.prazo firm stay --today 2027-03-05
```

**Right:** a few seconds. Without `stay` it takes 1.7 s, and README.md gives about a second for a firm
of this size. Staff run the agenda each morning for as long as the suspension lasts.

**Seen:** the right rows, after 147 s in the release build. `moved … firm --new stay` took 149 s.
With `closed:` for `suspended:` in `stay`, the agenda took 163 s. On 10,000 cases with no past
announcements at all, `moved` took 7.6 s for that closure, and 0.4 s for the sample flood.

### Bug 2: a day is "skipped: every day", which explains nothing
A court that sits only on some days is naturally written like this:

```
calendar business = every day except closed
calendar sittings = monday or wednesday
court c { closed: every day except sittings }
case "1" in c { deadline a = 1 business day after 2027-03-01 }
```

**Right:** `explain` says why Tuesday is skipped, as in `skipped: not sittings`. That's what it says
for a count through `sittings` itself. SPEC.md has "every skipped day explained", and so does rule 5.

**Seen:** `2027-03-02 Tue  skipped: every day`, though the next day is counted. The date is right.

### For the owner to decide
Each of these follows README.md or NOTES.md, and could hurt a user. The first three use
`calendar business = every day except closed` and `court c { closed: saturday or sunday }`.

1. **A closure can take an open deadline off the agenda, and `moved` doesn't mention it.** This is
   NOTES.md's second open question. The last ticket says that a void mark shouldn't stand again
   because a closure was announced.
   ```
   case "1" in c {
     deadline brief = 15 business days after 2027-03-01
     date list = 5 business days before 2027-03-17
     restart brief on list
     met brief on 2027-03-09
   }
   ```
   `brief` is `2027-03-31 Wed, reopened`. After `announce in c { closed: 2027-03-12 }` it's
   `2027-03-31 Wed, met 2027-03-09`. Its date is the same, so `moved` doesn't list it. A closure can
   reopen a deadline just as quietly, by moving an early restart past a mark. Should `moved` list
   deadlines that open or close?
2. **A restart in an archived case leaves the later deadlines off the agenda.** Take
   `deadline appeal = 15 business days after 2027-01-04`, `deadline reply = 15 business days after appeal`,
   `archived on 2027-02-01` and `restart appeal on 2027-03-01`. The appeal is reopened, but the reply,
   now due 2027-04-12, stays archived. That's as settled, but one `archived` line now does it to a
   whole chain, and only README.md warns of it.
3. **An archived case that's stayed with no end never leaves the agenda.** Take
   `deadline appeal = 15 business days after 2027-03-01`, `suspended: every day since 2027-03-05` and
   `archived on 2027-03-08`. It's listed as NO DATE, and `agenda` exits with 1, every day. No mark can
   clear it. This is NOTES.md's first open question.
4. **A mistyped year hides a deadline, with no warning.** `met appeal on 2026-03-10` closes an appeal
   whose count starts on 2027-03-01. `restart appeal on 2028-02-03` takes one that's overdue since
   February 2027 off the agenda of 2027-03-18.
5. **An announcement can't call off a holiday, and trying to is accepted.** With the samples,
   `announce in santos { closed: national_holidays except 2027-04-21 }` moves nothing, since listings
   only add days. `3 business days after 2027-04-19` stays on the 23rd, a day later than was meant.
6. **`explain` says "no effect" of an early restart that voids a mark,** and so is the very reason
   that the deadline is reopened.
