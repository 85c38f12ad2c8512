#!/bin/sh
# Runs the built program, $PROGRAM, on a large firm's files and on the longest counts.
set -eu

expect_equal() {
  [ "$1" = "$2" ] || { echo "expected '$2', but got '$1'"; exit 1; }
}

# Prints a state with the listings that are given, and 100 courts under it, each of which has 200
# past closures on file.
courts() {
  echo "court state { $1 }"
  awk 'BEGIN {
    for (court = 0; court < 100; court++) {
      print "court c" court " under state {"
      for (i = 0; i < 200; i++) printf "  closed: %d-%02d-%02d\n", 2007 + i / 10, 1 + i % 10, 1 + court % 28
      print "}"
    }
  }'
}

# 10,000 cases in those courts.
courts 'closed: saturday or sunday or easter - 2  suspended: december 20 to january 20' > firm
awk 'BEGIN {
  print "calendar business = every day except closed"
  print "chain appeal(available) {"
  print "  date notice = first business day after available"
  print "  deadline filed = 15 business days after notice"
  print "  deadline reply = 15 business days after filed"
  print "}"
  for (i = 0; i < 10000; i++) print "case \"" i "\" in c" i % 100 " { follow appeal(2027-03-01) }"
}' >> firm
echo 'announce in c7 { closed: 2027-03-30 }' > flood

"$PROGRAM" deadlines firm > out
expect_equal "$(grep -c 'filed  *2027-03-23 Tue$' out)" 10000
expect_equal "$(grep -c 'reply  *2027-04-14 Wed$' out)" 10000

"$PROGRAM" moved firm --new flood > out
expect_equal "$(grep -c ' c7  *reply  *1 day later' out)" 100
expect_equal "$(tail -n 1 out)" '100 of 20,000 deadlines moved.'

# A suspension with no end makes every count search its whole horizon.
echo 'announce in state { suspended: every day since 2027-03-10 }' > stay
code=0
"$PROGRAM" moved firm --new stay > out 2> err || code=$?
expect_equal "$code $(grep -c 'LOST ITS DATE' out)" '1 20000'
expect_equal "$(tail -n 1 out)" '20,000 of 20,000 deadlines moved.'

"$PROGRAM" explain firm > out
expect_equal "$(grep -c 'skipped: Easter - 2$' out)" 10000

# 20,000 cases in the longest window. Each is stayed for one of four weeks, and has a deadline ten
# years off, one that was missed or met, and one that has no date.
courts 'closed: saturday or sunday' > docket
awk 'BEGIN {
  for (i = 0; i < 20000; i++) {
    printf "case \"%d\" in c%d { suspended: 2030-05-%02d to 2030-05-%02d\n", i, i % 100, 1 + i % 4 * 7, 7 + i % 4 * 7
    print "  deadline far = 2037-02-16  deadline past = 2027-02-01  deadline lost = 1 day after 9999-12-31"
    print (i % 2 ? "  met past on 2027-02-01 }" : "}")
  }
}' >> docket
code=0
"$PROGRAM" agenda docket --today 2027-03-01 --days 3660 > out 2> err || code=$?
expect_equal "$code $(tail -n 1 out)" '1 50,000 open: 10,000 overdue, 20,000 with no date.'
expect_equal "$(grep -c 'far  *2,595 working days  2037-02-16 Mon$' out)" 20000  # 519 weeks of 5

# The same cases, all archived. Only the deadlines with no date are left.
sed 's/deadline lost.*/& archived on 2027-02-15/' docket > finished
code=0
"$PROGRAM" agenda finished --today 2027-03-01 --days 3660 > out 2> err || code=$?
expect_equal "$code $(tail -n 1 out)" '1 20,000 open: 0 overdue, 20,000 with no date.'

# One case with 100,000 deadlines, which is archived again after each hundred.
awk 'BEGIN {
  print "court c {} case \"wide\" in c {"
  for (i = 1; i <= 100000; i++) {
    print "deadline d" i " = 2027-03-01"
    if (i % 100 == 0) print "archived on " (2027 + i / 100) "-01-01"
  }
  print "}"
}' > wide
"$PROGRAM" agenda wide --today 3025-12-31 > out
expect_equal "$(tail -n 1 out)" '200 open: 200 overdue, 0 with no date.'

# A chain of 100,000 steps, of which only the last is asked for.
awk 'BEGIN {
  print "court c {} case \"long\" in c { date d0 = 2000-01-01"
  for (i = 1; i < 100000; i++) print "date d" i " = 1 day after d" i - 1
  print "deadline end = 1 day after d99999 }"
}' > long
expect_equal "$("$PROGRAM" deadlines long | tail -n 1)" 'long  c      end       2273-10-16 Thu'

# Every day that there is.
echo 'court c {} case "all" in c { deadline end = 3652425 days on or after 0000-01-01 }' > all
expect_equal "$("$PROGRAM" explain all | tail -n 2 | head -n 1)" '  9999-12-31 Fri  day 3652425 of 3652425'
expect_equal "$("$PROGRAM" days all --calendar easter --from 0000-01-01 -n 10000 | wc -l | tr -d ' ')" 10000

# The deepest rules there can be, around the deepest calendar, filled with the deepest listing.
awk 'BEGIN {
  print "calendar off0 = 2027-03-02  calendar open0 = every day except closed"
  for (i = 1; i < 4999; i++) {
    print "calendar off" i " = off" i - 1 " or 2000-01-01  calendar open" i " = open" i - 1 " as \"x\""
  }
  print "court c { closed: off4998 }  rule r0(x) { date y = first open4998 day after x }"
  for (i = 1; i < 5000; i++) print "rule r" i "(x) { date y = r" i - 1 "(x) }"
  print "case \"deep\" in c { deadline end = r4999(2027-03-01) }"
}' > deep
expect_equal "$("$PROGRAM" deadlines deep | tail -n 1)" 'deep  c      end       2027-03-03 Wed'
expect_equal "$("$PROGRAM" explain deep | tail -n 1)" '  => 2027-03-03 Wed'

# The same with a restart and a search that passes a whole stretch, and then with indexes in indexes.
echo 'case "far" in c {
  closed: 2027-03-03 to 2027-03-31  deadline end = r4999(2027-02-01)  restart end on 2027-03-01
}' > far
expect_equal "$("$PROGRAM" deadlines deep far | tail -n 1)" 'far   c      end       2027-04-01 Thu'
awk 'BEGIN {
  print "calendar list0 = 2027-04-01"
  for (i = 1; i < 1240; i++) {
    printf "calendar list%d = list%d since 2027-03-02 until 2027-04-01", i, i - 1
    for (year = 2028; year < 2100; year += year - 2027) printf " or %d-01-01", year
    print ""
  }
  print "announce in c { suspended: list1239 }"
}' > lists
expect_equal "$("$PROGRAM" deadlines deep far lists | tail -n 1)" 'far   c      end       2027-04-02 Fri'
