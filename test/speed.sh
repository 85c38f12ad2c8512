#!/bin/sh
# Times the built program, $PROGRAM, on firms of 20,000 cases in the sample courts.
set -eu

samples=$(dirname "$0")/../examples
cat "$samples/calendars.prazo" "$samples/rules.prazo" > base

# The limit is on processor time, so that a busy machine doesn't count. A run takes about a second.
timed() {
  code=0
  (ulimit -t 10; exec "$PROGRAM" "$@") > out 2> err || code=$?
  [ "$code" -le 1 ] || { echo "$*: too slow, or refused: exit code $code $(cat err)"; exit 1; }
}

expect_lines() {
  found=$(grep -c -- "$2" out) || true
  [ "$found" = "$1" ] || { echo "expected $1 lines with '$2', but got $found"; exit 1; }
}

# Runs the three commands on some files, of which the last is the announcement.
run_all() {
  timed moved base "$1" "$2" --new "$3"
  timed agenda base "$@" --today 2027-03-05
  timed deadlines base "$@"
}

# Prints a line for each of the weeks that end on 2026-12-01, with the date in place of DAY.
weekly() {
  "$PROGRAM" days base --calendar 'tuesday until 2026-12-01' --from 1980-01-01 -n 9999 2> err |
    tail -n "$1" | awk -v line="$2" '{ text = line; sub("DAY", $1, text); print text }'
}

cases() {
  awk -v body="$1" 'BEGIN { for (i = 0; i < 20000; i++) print "case \"" i "\" in santos { " body " }" }'
}

weekly 200 'announce in tjsp { suspended: DAY }' > suspensions
weekly 2000 'announce in tjsp { closed: DAY }' > closures
cases 'follow judgment(2027-03-01)' > judgments
cases 'follow judgment(2027-03-01) suspended: 2027-03-04 to 2032-03-04' > stayed
cases 'deadline limitation = 1825 days after 2027-03-01' > limitations
echo 'announce in santos { closed: 2027-03-04 }' > flood

for calendar in suspended closed; do
  echo "announce in santos { $calendar: every day since 2027-03-04 }" > endless
  run_all suspensions judgments endless
  expect_lines 60000 'ERROR: .*no suitable day within the horizon of 3,660 days from 2027-03-04$'
done

run_all suspensions stayed flood
expect_lines 20000 'clarification  2032-03-10 Wed$'

run_all suspensions limitations flood
expect_lines 20000 'limitation  2032-08-06 Fri$'

run_all closures judgments flood
expect_lines 20000 'clarification  2027-03-10 Wed$'

# The time mustn't grow with the dates on file, however they're written, or with the days that a
# search passes over. Each history here is tried with each kind of case, and every case has its own
# dates. The histories' days are Sundays, which are closed already, or are long past, so none of
# them may change an answer.
"$PROGRAM" days base --calendar sunday --from 2005-01-01 -n 2000 | cut -d ' ' -f 1 |
  awk '{ print NR * 7919 % 2003, $1 }' | sort -n | cut -d ' ' -f 2 > sundays
plain='calendar open = business'
{ echo "$plain"; cat suspensions; sed 's/.*/announce in tjsp { closed: & }/' sundays; } > shuffled
{ echo "$plain"; sed 's/.*/announce in santos { closed: (sunday since & until &) as "x" }/' sundays; } > periods
{ echo "$plain announce in brasil { closed: sunday"; sed 's/^/or /' sundays; echo '}'; } > one_list
{ echo 'calendar old = sunday'; sed 's/^/or /' sundays; echo 'calendar open = business except old'; } > named
{ echo "$plain"; sed 's/^/except /' sundays; } > exceptions
echo "$plain" > no_history

"$PROGRAM" days base --calendar 'every day' --from 2027-06-01 -n 3000 | cut -d ' ' -f 1 > dates
while read -r body; do
  awk -v body="$body" '{ day[NR] = $1 } END {
    for (i = 0; i < 20000; i++) {
      text = body
      gsub("NOW", day[1 + i % 997], text)
      gsub("LATER", day[2000 + i % 991], text)
      print "case \"" i "\" in santos { " text " }"
    }
  }' dates > firm
  timed deadlines base no_history firm
  mv out expected
  for history in shuffled periods one_list named exceptions; do
    timed deadlines base "$history" firm
    cmp -s out expected || { echo "$history changes the dates of: $body"; exit 1; }
  done
done <<'END'
follow judgment(NOW) deadline a = 30 open days after NOW
deadline a = 1825 days after NOW  deadline b = 1825 days before LATER ignoring suspensions
suspended: NOW to LATER  deadline a = 15 open days after NOW  deadline b = 15 open days before LATER
closed: every day since NOW  deadline a = 15 open days after NOW
suspended: every day until LATER  deadline a = 15 open days before LATER
END

# Forty cases, each of which follows a chain of 256 long counts.
awk 'BEGIN {
  print "calendar weekend = saturday or sunday  calendar business = every day except closed"
  print "court state { closed: weekend }  court city under state { closed: 2027-03-09 as \"Feast\" }"
  print "chain c0(start) { deadline limitation = 1825 days after start }"
  for (i = 0; i < 8; i++) print "chain c" i + 1 "(start) { follow c" i "(start) as a  follow c" i "(start) as b }"
  print "case \"A\" in city { deadline fees = 3 business days after 2027-03-04 }"
}' > chains
"$PROGRAM" days base --calendar 'every day' --from 2027-01-04 -n 40 |
  awk '{ print "case \"" NR "\" in city { follow c8(" $1 ") }" }' >> chains
weekly 200 'announce in state { suspended: DAY }' >> chains
timed agenda chains --today 2027-03-05
expect_lines 1 '^A  *city  *fees  *2 working days  2027-03-10 Wed$'
expect_lines 1 '^1 open: 0 overdue, 0 with no date.$'
