// These tests run the real main on a simulated machine.
import server/scenarios { CommandResult, run_command, start_command, write_file }
import ./commands/sample { refused, with_tool }

test "deadlines lists every case, and an error doesn't hide the other dates" with scenarios {
  with_tool(() => {
    expect run_command("deadlines firm running").exit_code == 0
    expect run_command("deadlines firm stayed running --horizon 90") == CommandResult {
      exit_code: 1,
      stdout: """
        case  court  deadline  due
        B-2   coast  answer    ERROR: no suitable day within the horizon of 90 days from 2027-03-26
        B-2   coast  reply     ERROR: depends on answer: no suitable day within the horizon of 90 days from 2027-03-26
        B-2   coast  fee       2027-03-25 Thu
        A-1   coast  answer    2027-03-30 Tue
        A-1   coast  reply     2027-04-01 Thu

        """,
      stderr: "prazo: 2 dates couldn't be derived\n",
    }
  })
}

test "agenda looks a week ahead, and fails only for a listed row with no date" with scenarios {
  with_tool(() => {
    expect run_command("agenda firm running --today 2027-03-23") == CommandResult {
      stdout: """
        case  court  deadline  left            due
        A-1   coast  answer    4 working days  2027-03-30 Tue

        1 open: 0 overdue, 0 with no date.

        """,
    }

    nothing = CommandResult { stdout: "0 open: 0 overdue, 0 with no date.\n" }
    expect run_command("agenda firm running --today 2027-03-22") == nothing
    write_file("town", `court town under coast {}`)
    expect run_command("agenda firm town stayed --today 2027-03-22 --court town") == nothing
    stayed = run_command("agenda firm town stayed --today 2027-03-22 --court coast")
    expect stayed.exit_code == 1 and stayed.stderr == "prazo: 2 dates couldn't be derived\n"
  })
}

test "agenda refuses a missing date, a bad value or an unknown court" with scenarios {
  with_tool(() => {
    expect run_command("agenda firm running --today 2027-03-01 --days 3660").exit_code == 0
    expect run_command("agenda firm running --today 2027-03-01 --court town")
      == refused("there's no court named `town`")
    options = each(
      "",
      "--today 2027-02-29",
      "--today 10000-01-01",
      "--today 2027-03-01 --days -1",
      "--today 2027-03-01 --days 3661",
      "--today 2027-03-01 --days week",
      "--today 2027-03-01 --horizon 0",
    )
    result = run_command("agenda firm running {options}")
    expect result.exit_code == 2 and result.stdout == ""
  })
}

test "explain shows every case, or one case, or one step and those that it needs" with scenarios {
  with_tool(() => {
    all = run_command("explain firm running stayed")
    expect all.exit_code == 1 and all.stderr == "prazo: 2 dates couldn't be derived\n"
    one = run_command("explain firm running stayed --case A-1")
    expect one.exit_code == 0 and all.stdout.starts_with("{one.stdout}\nCase B-2 in coast\n")
    part = run_command("explain firm running --case A-1 --step answer")
    expect part.exit_code == 0 and one.stdout.starts_with("{part.stdout}\ndeadline reply")

    expect run_command("explain firm running --case A-2") == refused("there's no case `A-2`")
    expect run_command("explain firm running --case A-1 --step appeal")
      == refused("that case has no date or deadline named `appeal`")
    expect run_command("explain firm running --step answer").exit_code == 2
  })
}

test "moved lists what an announcement changes" with scenarios {
  with_tool(() => {
    write_file("flood", `announce in state { closed: 2027-04-01 as "Flood" }`)
    expect run_command("moved firm running --new flood") == CommandResult {
      stdout: """
        case  court  deadline  change       was             now
        A-1   coast  reply     1 day later  2027-04-01 Thu  2027-04-02 Fri

        1 of 2 deadlines moved.

        """,
    }

    expect run_command("moved firm running flood --new ./flood")
      == refused("flood is the announcement, so name it only after --new")
    expect run_command("moved firm running --new stayed")
      == refused("stayed: an announcement can't add cases")
    expect run_command("moved firm running") == refused("--new is needed")
    expect run_command("moved --new flood") == refused("name at least one file before --new")
    expect run_command("moved firm running --new gone") == refused("gone: no such file or folder")
  })
}

const two_announcements: List<(Text, Text)> = [
  ("fee", `case "C-3" in state { deadline fee = 1 business day after 2027-05-31 }`),
  ("flood", `announce in state { closed: 2027-04-01 }`),
  ("strike", `announce in state { closed: 2027-06-01 }`),
]

test "moved lists what both of two announcements move" with scenarios {
  with_tool(() => {
    for (name, text) in two_announcements { write_file(name, text) }
    expect run_command("moved firm running fee --new flood --new strike") == CommandResult {
      stdout: """
        case  court  deadline  change       was             now
        A-1   coast  reply     1 day later  2027-04-01 Thu  2027-04-02 Fri
        C-3   state  fee       1 day later  2027-06-01 Tue  2027-06-02 Wed

        2 of 3 deadlines moved.

        """,
    }
  })
}

test "no file after --new is dropped or taken as old" with scenarios {
  with_tool(() => {
    for (name, text) in two_announcements { write_file(name, text) }
    command =
      "moved firm running fee {each("--new flood", "--new=flood")} {each("", "--horizon 9")}"
    expect run_command("{command} {each("--new strike", "--new=strike")}").stdout
      .ends_with("2 of 3 deadlines moved.\n")
    expect run_command("{command} {each("strike", "-- strike", "strike --new fee")}")
      == refused("strike comes after --new, so name it earlier, or give it a --new of its own")
  })
}

test "no option is dropped for a later one" with scenarios {
  with_tool(() => {
    (command, option) = each(
      ("deadlines firm running", "--horizon 9"),
      ("agenda firm running", "--today 2027-03-30"),
      ("agenda firm running --today 2027-03-30", "--days 1"),
      ("agenda firm running --today 2027-03-30", "--court state"),
      ("explain firm running", "--case A-1"),
      ("explain firm running --case A-1", "--step reply"),
      ("days firm --from 2027-01-01", "--calendar monday"),
      ("days firm --calendar monday", "--from 2027-01-01"),
      ("days firm --calendar monday --from 2027-01-01", "--court state"),
      ("days firm --calendar monday --from 2027-01-01", "-n 1"),
    )
    expect run_command("{command} {option}").exit_code == 0
    twice = run_command("{command} {option} {option}")
    expect twice.exit_code == 2 and twice.stderr.contains("was given twice")
  })
}

test "an announcement whose lines end with a lone CR isn't lost in its first comment"
    with scenarios {
  with_tool(() => {
    write_file("flood", "# From the gazette\rannounce in state \{ closed: 2027-04-01 }\r")
    expect run_command("moved firm running --new flood").stdout
      .ends_with("1 of 2 deadlines moved.\n")
  })
}

test "explain fails for an error in any case, and not just in the last" with scenarios {
  with_tool(() => {
    result = run_command("explain firm stayed running")
    expect result.exit_code == 1 and result.stderr == "prazo: 2 dates couldn't be derived\n"
  })
}

test "explain and moved keep to the horizon" with scenarios {
  with_tool(() => {
    // Good Friday and the weekend are three days in a row.
    expect run_command("explain firm running --horizon 4").exit_code == 0
    expect run_command("explain firm running --horizon 3").exit_code == 1
    write_file("flood", `announce in state { closed: 2027-03-29 }`)
    expect run_command("moved firm running --new flood --horizon 5").exit_code == 0
    lost = run_command("moved firm running --new flood --horizon 4")
    expect lost.exit_code == 1 and lost.stdout.count("LOST ITS DATE") == 2
  })
}

const example_calendars: [u8] = embed "../examples/calendars.prazo"
const example_rules: [u8] = embed "../examples/rules.prazo"
const example_cases: [u8] = embed "../examples/cases.prazo"
const example_flood: [u8] = embed "../examples/flood.prazo"

test "the examples give the dates that were counted by hand" with scenarios {
  with_tool(() => {
    write_file("calendars", example_calendars)
    write_file("rules", example_rules)
    write_file("cases", example_cases)
    write_file("flood", example_flood)
    expect run_command("deadlines calendars rules cases") == CommandResult {
      stdout: """
        case     court      deadline       due
        1001-27  sao_paulo  clarification  2027-01-22 Fri, waived 2027-01-21
        1001-27  sao_paulo  appeal         2027-02-11 Thu, met 2027-02-10
        1001-27  sao_paulo  reply          2027-03-05 Fri
        1002-27  santos     clarification  2027-02-11 Thu, met 2027-02-11
        1002-27  santos     appeal         2027-03-23 Tue, reopened
        1002-27  santos     reply          2027-04-16 Fri
        1003-27  tjrj       answer         2027-03-11 Thu
        1004-27  santos     fees           2027-02-11 Thu, met LATE 2027-02-12
        1004-27  santos     witnesses      2027-03-03 Wed
        0907-26  sao_paulo  clarification  2026-08-11 Tue, met 2026-08-07
        0907-26  sao_paulo  appeal         2026-08-25 Tue, archived 2026-09-01
        0907-26  sao_paulo  reply          2026-09-17 Thu, archived 2026-09-01

        """,
    }

    expect run_command("agenda calendars rules cases --today 2027-03-05 --days 21")
      == CommandResult {
        stdout: """
          case     court      deadline   left             due
          1004-27  santos     witnesses  OVERDUE          2027-03-03 Wed
          1001-27  sao_paulo  reply      TODAY            2027-03-05 Fri
          1003-27  tjrj       answer     4 working days   2027-03-11 Thu
          1002-27  santos     appeal     12 working days  2027-03-23 Tue, reopened

          4 open: 1 overdue, 0 with no date.

          """,
      }

    expect run_command("moved calendars rules cases --new flood") == CommandResult {
      stdout: """
        case     court   deadline   change          was             now
        1002-27  santos  appeal     6 days later    2027-03-23 Tue  2027-03-29 Mon, reopened
        1002-27  santos  reply      4 days later    2027-04-16 Fri  2027-04-20 Tue
        1004-27  santos  witnesses  2 days EARLIER  2027-03-03 Wed  2027-03-01 Mon

        3 of 12 deadlines moved.

        """,
    }

    expect run_command("explain calendars rules cases").stdout
      .contains("2026-12-25 Fri  paused: Natal; Recesso forense; CPC art. 220\n")
  })
}

test "days lists the start of an endless calendar" with scenarios {
  with_tool(() => {
    expect run_command("days firm --calendar 'holidays except weekend' --from 2029-01-01 -n 3")
      == CommandResult { stdout: "2029-03-30 Fri\n2030-04-19 Fri\n2031-04-11 Fri\n" }
  })
}

test "days needs a court for a calendar that depends on one" with scenarios {
  with_tool(() => {
    expect run_command("days firm --calendar business --court coast --from 2027-03-25 -n 2")
      == CommandResult { stdout: "2027-03-25 Thu\n2027-03-29 Mon\n" }
    expect run_command("days firm --calendar business --from 2027-03-25")
      == refused("that calendar depends on the court, so name one with --court")
    expect run_command("days firm --calendar business --court town --from 2027-03-25")
      == refused("there's no court named `town`")
  })
}

test "days uses the court's own days and those of the court above it" with scenarios {
  with_tool(() => {
    write_file("town", `court town under coast { closed: march 29 }`)
    expect run_command("days firm town --calendar business --court town --from 2027-03-26 -n 1")
      == CommandResult { stdout: "2027-03-30 Tue\n" }
  })
}

test "days stops with an error at the horizon" with scenarios {
  with_tool(() => {
    expect run_command("days firm --calendar holidays --from 2027-03-26 --horizon 30")
      == CommandResult {
        exit_code: 1,
        stdout: "2027-03-26 Fri\n2027-04-21 Wed\n",
        stderr: "prazo: no suitable day within the horizon of 30 days from 2027-04-22\n",
      }
  })
}

test "bad input is refused, with its place" with scenarios {
  with_tool(() => {
    write_file("again", "\ncalendar weekend = sunday")
    write_file("reserved", "calendar may = sunday")
    expect run_command("days firm again --calendar weekend --from 2027-01-01")
      == refused("again:2:10: `weekend` is already defined")
    expect run_command("days reserved --calendar monday --from 2027-01-01")
      == refused("reserved:1:10: `may` is a word of the language, so it can't be a name")
    expect run_command("days gone --calendar monday --from 2027-01-01")
      == refused("gone: no such file or folder")
    expect run_command("days firm --calendar 'monday friday' --from 2027-01-01")
      == refused("--calendar: expected the end of the calendar, but found `friday`")
  })
}

test "a reader that goes away ends the tool with 141" with scenarios {
  with_tool(() => {
    process = start_command("days firm --calendar weekend --from 2027-01-01")
    process.close_output()
    expect process.wait_for_exit(1m) == 141
  })
}

test "agenda counts each case's own working days" with scenarios {
  source = `
    case "Z" in city {
      deadline answer = 5 business days after 2027-03-04
      deadline fees = 2027-03-13
      deadline proof = 2027-03-05
      date hearing = 2027-03-08
    }
    case "B" in state {
      suspended: 2027-03-09 to 2027-03-10
      deadline answer = 2027-03-12
      deadline reply = first business day after 2027-03-05
      deadline costs = 2 days after 2027-03-04
      deadline old = 2025-11-28
    }
    `
  with_tool(() => {
    write_file("cases", source)
    expect run_command("agenda firm cases --today 2027-03-05") == CommandResult {
      stdout: """
        case  court  deadline  left            due
        B     state  old       OVERDUE         2025-11-28 Fri
        Z     city   proof     TODAY           2027-03-05 Fri
        B     state  costs     0 working days  2027-03-06 Sat
        B     state  reply     1 working day   2027-03-08 Mon
        Z     city   answer    4 working days  2027-03-12 Fri
        B     state  answer    3 working days  2027-03-12 Fri

        6 open: 1 overdue, 0 with no date.

        """,
    }
  })
}

test "agenda leaves out what was met or waived by today" with scenarios {
  source = `
    case "A" in state {
      follow judgment(2027-03-01)
      follow judgment(2027-03-10) as again
      waived clarification on 2027-03-02
      met appeal on 2027-03-09
      met again.clarification on 2027-03-10
      met again.appeal on 2027-03-11
    }
    case "B" in city {
      follow judgment(2027-03-01)
      met appeal on 2027-03-02
      restart appeal on 2027-03-04
    }
    case "C" in far {
      follow judgment(2027-03-01)
      met clarification on 2027-03-03
      met appeal on 2027-03-02
      restart appeal on 2027-03-04
      met appeal on 2027-03-11
    }
    `
  with_tool(() => {
    write_file("cases", source)
    expect run_command("agenda firm cases --today 2027-03-10 --days 10") == CommandResult {
      stdout: """
        case  court  deadline       left            due
        B     city   clarification  OVERDUE         2027-03-03 Wed
        C     far    appeal         1 working day   2027-03-11 Thu, reopened
        B     city   appeal         2 working days  2027-03-12 Fri, reopened
        A     state  again.appeal   5 working days  2027-03-17 Wed

        4 open: 1 overdue, 0 with no date.

        """,
    }
  })
}

test "deadlines shows what each deadline's marks come to" with scenarios {
  source = `
    case "A" in state {
      follow judgment(2027-03-01)
      waived clarification on 2027-03-02
      met clarification on 2027-03-04
      met appeal on 2027-03-09
      met appeal on 2027-03-08
    }
    case "B" in state {
      follow judgment(2027-03-01)
      restart clarification on 2027-03-01
      met clarification on 2027-02-26
      restart appeal on 2027-03-10
      restart appeal on 2027-03-03
      met appeal on 2027-03-05
      deadline reply = 2 business days after appeal
      waived reply on 2027-03-05
    }
    case "C" in state {
      follow judgment(2027-03-01)
      waived clarification on 2027-03-31
      met appeal on 2027-03-02
      met appeal on 2027-03-03
      restart appeal on 2027-03-03
    }
    `
  with_tool(() => {
    write_file("cases", source)
    expect run_command("deadlines firm cases") == CommandResult {
      stdout: """
        case  court  deadline       due
        A     state  clarification  2027-03-03 Wed, met LATE 2027-03-04
        A     state  appeal         2027-03-08 Mon, met 2027-03-08
        B     state  clarification  2027-03-03 Wed, reopened
        B     state  appeal         2027-03-17 Wed, reopened
        B     state  reply          2027-03-19 Fri, waived 2027-03-05
        C     state  clarification  2027-03-03 Wed, waived 2027-03-31
        C     state  appeal         2027-03-10 Wed, met 2027-03-03

        """,
    }
  })
}

test "agenda keeps to a court and the horizon" with scenarios {
  source = `
    case "A" in state { follow judgment(2027-03-01) }
    case "B" in far { follow judgment(2027-02-01) }
    case "C" in city {
      suspended: every day since 2027-03-02 as "Stay"
      follow judgment(2027-02-25)
      met appeal on 2027-03-01
    }
    `
  with_tool(() => {
    write_file("cases", source)
    expect run_command("agenda firm cases --today 2027-03-03 --days 0 --court state --horizon 30")
      == CommandResult {
        exit_code: 1,
        stdout: """
          case  court  deadline       left     due
          C     city   appeal         NO DATE  ERROR: no suitable day within the horizon of 30 days from 2027-03-02
          C     city   clarification  OVERDUE  2027-03-01 Mon
          A     state  clarification  TODAY    2027-03-03 Wed

          3 open: 1 overdue, 1 with no date.

          """,
        stderr: "prazo: 1 date couldn't be derived\n",
      }
  })
}

test "moved shows marks beside the new dates" with scenarios {
  source = `
    case "A" in state {
      follow judgment(2027-03-01)
      met clarification on 2027-03-03
      met appeal on 2027-03-09
      deadline witnesses = 3 business days before 2027-03-08
      met witnesses on 2027-03-03
    }
    `
  with_tool(() => {
    write_file("cases", source)
    write_file("flood", `announce in state { closed: 2027-03-04 as "Flood" }`)
    expect run_command("moved firm cases --new flood") == CommandResult {
      stdout: """
        case  court  deadline   change         was             now
        A     state  appeal     1 day later    2027-03-08 Mon  2027-03-09 Tue, met 2027-03-09
        A     state  witnesses  1 day EARLIER  2027-03-03 Wed  2027-03-02 Tue, met LATE 2027-03-03

        2 of 3 deadlines moved.

        """,
    }
  })
}

test "explain shows a mark after a rule's result" with scenarios {
  source = `
    rule term(notice) { date due = 2 business days after notice }
    case "A" in city {
      deadline answer = term(2027-03-08)
      met answer on 2027-03-12
    }
    `
  with_tool(() => {
    write_file("cases", source)
    expect run_command("explain firm cases") == CommandResult {
      stdout: """
        Case A in city

        deadline answer = term(2027-03-08)
          where notice = 2027-03-08 Mon
          date due = 2 business days after notice
            2027-03-08 Mon  start, not counted
            2027-03-09 Tue  skipped: Feast
            2027-03-10 Wed  day 1 of 2
            2027-03-11 Thu  day 2 of 2
            => 2027-03-11 Thu
          => 2027-03-11 Thu, met LATE 2027-03-12

        """,
    }
  })
}

test "a step can be named met or waived" with scenarios {
  source = `
    case "A" in state {
      date met = 2027-03-01
      deadline waived = 2 business days after met
      met waived on 2027-03-03
      deadline fees = 2027-03-13
    }
    `
  with_tool(() => {
    write_file("cases", source)
    expect run_command("agenda firm cases --today 2027-03-05")
      == CommandResult { stdout: "0 open: 0 overdue, 0 with no date.\n" }
  })
}

test "a mark on a plain date is refused" with scenarios {
  source = `
    case "A" in state {
      date hearing = 2027-03-01
      met hearing on 2027-03-01
    }
    `
  with_tool(() => {
    write_file("cases", source)
    expect run_command("agenda firm cases --today 2027-03-05")
      == refused("cases:3:7: `hearing` is a date, and only a deadline can be marked")
  })
}

test "a void mark stays void when a closure moves the start up to the restart" with scenarios {
  source = `
    case "A" in state {
      date notice = first business day after 2027-03-01
      deadline appeal = 5 business days after notice
      deadline reply = 2 business days after appeal
      met appeal on 2027-03-03
      waived reply on 2027-03-03
      restart appeal on 2027-03-04
    }
    `
  flood = each("", `announce in state { closed: 2027-03-02 to 2027-03-03 as "Flood" }`)
  with_tool(() => {
    write_file("cases", "{source}{flood}")
    expect run_command("agenda firm cases --today 2027-03-08") == CommandResult {
      stdout: """
        case  court  deadline  left            due
        A     state  appeal    3 working days  2027-03-11 Thu, reopened

        1 open: 0 overdue, 0 with no date.

        """,
    }
  })
}

test "agenda leaves out what was archived by today" with scenarios {
  source = `
    case "A" in state {
      follow judgment(2027-03-01)
      archived on 2027-03-05
    }
    case "B" in state {
      follow judgment(2027-03-01)
      archived on 2027-03-06
    }
    case "C" in city {
      follow judgment(2027-02-01)
      archived on 2027-02-26
      deadline costs = 3 business days after 2027-03-04
    }
    `
  with_tool(() => {
    write_file("cases", source)
    expect run_command("agenda firm cases --today 2027-03-05") == CommandResult {
      stdout: """
        case  court  deadline       left            due
        B     state  clarification  OVERDUE         2027-03-03 Wed
        B     state  appeal         1 working day   2027-03-08 Mon
        C     city   costs          2 working days  2027-03-10 Wed

        3 open: 1 overdue, 0 with no date.

        """,
    }
  })
}

test "deadlines shows the earliest archiving below each deadline, unless it's marked"
    with scenarios {
  source = `
    case "A" in state {
      follow judgment(2027-03-01)
      waived clarification on 2027-03-20
      archived on 2027-03-04
      met appeal on 2027-03-09
    }
    case "B" in state {
      follow judgment(2027-03-01)
      archived on 2027-03-10
      deadline costs = 2027-04-05
      archived on 2027-04-01
      deadline fees = 2027-04-06
    }
    case "C" in far {
      archived on 2027-01-04
      deadline answer = 2027-03-01
      archived on 2027-03-20
      archived on 2027-03-15
    }
    `
  with_tool(() => {
    write_file("cases", source)
    expect run_command("deadlines firm cases") == CommandResult {
      stdout: """
        case  court  deadline       due
        A     state  clarification  2027-03-03 Wed, waived 2027-03-20
        A     state  appeal         2027-03-08 Mon, met LATE 2027-03-09
        B     state  clarification  2027-03-03 Wed, archived 2027-03-10
        B     state  appeal         2027-03-08 Mon, archived 2027-03-10
        B     state  costs          2027-04-05 Mon, archived 2027-04-01
        B     state  fees           2027-04-06 Tue
        C     far    answer         2027-03-01 Mon, archived 2027-03-15

        """,
    }
  })
}

test "moved still lists an archived deadline" with scenarios {
  source = `
    case "A" in state {
      follow judgment(2027-03-01)
      archived on 2027-03-02
    }
    `
  with_tool(() => {
    write_file("cases", source)
    write_file("flood", `announce in state { closed: 2027-03-04 as "Flood" }`)
    expect run_command("moved firm cases --new flood") == CommandResult {
      stdout: """
        case  court  deadline  change       was             now
        A     state  appeal    1 day later  2027-03-08 Mon  2027-03-09 Tue, archived 2027-03-02

        1 of 2 deadlines moved.

        """,
    }
  })
}

test "explain shows a deadline as archived, but not a plain date" with scenarios {
  source = `
    case "A" in city {
      date notice = 2027-03-08
      deadline answer = 2 business days after notice
      archived on 2027-03-12
    }
    `
  with_tool(() => {
    write_file("cases", source)
    expect run_command("explain firm cases") == CommandResult {
      stdout: """
        Case A in city

        date notice = 2027-03-08
          => 2027-03-08 Mon

        deadline answer = 2 business days after notice
          2027-03-08 Mon  start, not counted
          2027-03-09 Tue  skipped: Feast
          2027-03-10 Wed  day 1 of 2
          2027-03-11 Thu  day 2 of 2
          => 2027-03-11 Thu, archived 2027-03-12

        """,
    }
  })
}

test "a step can be named archived" with scenarios {
  source = `
    case "A" in state {
      date archived = 2027-03-01
      deadline fees = 2 business days after archived
      archived on 2027-03-02
    }
    case "B" in state {
      deadline archived = 2027-03-05
      met archived on 2027-03-04
    }
    `
  with_tool(() => {
    write_file("cases", source)
    expect run_command("deadlines firm cases") == CommandResult {
      stdout: """
        case  court  deadline  due
        A     state  fees      2027-03-03 Wed, archived 2027-03-02
        B     state  archived  2027-03-05 Fri, met 2027-03-04

        """,
    }
  })
}

test "a chain can't be archived" with scenarios {
  source = `
    chain ending(notice) {
      deadline costs = 2 business days after notice
      archived on 2027-03-10
    }
    `
  with_tool(() => {
    write_file("cases", source)
    expect run_command("deadlines firm cases") == refused("cases:3:3: only a case can be archived")
  })
}

test "an archiving's date has to be written out" with scenarios {
  source = `
    case "A" in state {
      follow judgment(2027-03-01)
      archived on appeal
    }
    `
  with_tool(() => {
    write_file("cases", source)
    expect run_command("deadlines firm cases")
      == refused("cases:3:15: expected a date, written as YYYY-MM-DD, but found `appeal`")
  })
}

test "a misworded closure is refused, so that it can't close too few days" with scenarios {
  (days, complaint) = each(
    (
      `2027-03-04 and 2027-03-05 as "Flood"`,
      "`and` keeps only the days that are in both, so to list fixed dates, use `or`",
    ),
    ("2027-03-04 until 2027-03-05", "`until` doesn't make a range of dates, so use `to`"),
  )
  source = `case "A" in state { deadline witnesses = 5 business days before 2027-03-10 }`
  with_tool(() => {
    write_file("news", "announce in state \{\n  closed: {days}\n}\n")
    write_file("cases", source)
    expect run_command("moved firm cases --new news") == refused("news:2:22: {complaint}")
  })
}

test "labeled holidays can't be joined by `and`" with scenarios {
  source = `
    case "A" in state {
      deadline witnesses = 5 business days before 2027-03-10
    }
    calendar national = april 21 as "Tiradentes" and may 1 as "Labor Day"
    `
  with_tool(() => {
    write_file("cases", source)
    expect run_command("deadlines firm cases") == refused(
      "cases:4:46: `and` keeps only the days that are in both, so to list days of the year, use `or`"
    )
  })
}

const answer_rule = `
  rule answer(served, hearing) {
    date ends = 15 business days after hearing
    date due = later of served and ends
  }
  `

test "a restart is refused if a count in its rule wouldn't begin again" with scenarios {
  source = `
    case "A" in state {
      deadline a = answer(2027-03-01, 2027-03-02)
      restart a on 2027-03-15
    }
    `
  with_tool(() => {
    write_file("cases", "{answer_rule}\n{source}")
    expect run_command("deadlines firm cases") == refused(
      "cases:7:11: a count in this rule can start before its first argument, so restart that count as a step of its own"
    )
  })
}

test "files that are close to the refused ones still give their dates" with scenarios {
  source = `
    rule joint(served, other) {
      date begins = later of served and other
      date due = 3 business days after begins
    }
    calendar talks = 2027-03-10 to 2027-03-20
    case "A" in state { deadline a = answer(2027-03-01, 2027-03-02) }
    case "B" in state {
      deadline a = joint(2027-03-01, 2027-03-02)
      restart a on 2027-03-15
    }
    case "C" in state {
      closed: friday and march
      closed: monday until 2027-03-08
      suspended: talks and 2027-03-01 to 2027-03-10
      deadline a = 3 business days after 2027-03-04
    }
    `
  with_tool(() => {
    write_file("cases", "{answer_rule}\n{source}")
    expect run_command("deadlines firm cases") == CommandResult {
      stdout: """
        case  court  deadline  due
        A     state  a         2027-03-23 Tue
        B     state  a         2027-03-18 Thu
        C     state  a         2027-03-15 Mon

        """,
    }
  })
}

test "a court that sits only on some days says so of the others" with scenarios {
  source = `
    calendar sittings = monday or wednesday
    court circuit { closed: every day except sittings }
    court island { closed: (every day except sittings) as "No ferry" }
    case "A" in circuit { deadline a = 1 business day after 2027-03-01 }
    case "B" in island { deadline a = 1 business day after 2027-03-01 }
    `
  with_tool(() => {
    write_file("cases", source)
    expect run_command("explain firm cases") == CommandResult {
      stdout: """
        Case A in circuit

        deadline a = 1 business day after 2027-03-01
          2027-03-01 Mon  start, not counted
          2027-03-02 Tue  skipped: not sittings
          2027-03-03 Wed  day 1 of 1
          => 2027-03-03 Wed

        Case B in island

        deadline a = 1 business day after 2027-03-01
          2027-03-01 Mon  start, not counted
          2027-03-02 Tue  skipped: No ferry
          2027-03-03 Wed  day 1 of 1
          => 2027-03-03 Wed

        """,
    }
  })
}

test "an early restart that reopens a deadline isn't said to have no effect" with scenarios {
  source = `
    case "A" in state {
      deadline a = 1 business day after 2027-04-01
      met a on 2027-03-01
      restart a on 2027-03-20
      deadline b = 1 business day after 2027-04-01
      met b on 2027-03-20
      restart b on 2027-03-20
    }
    `
  with_tool(() => {
    write_file("cases", source)
    expect run_command("explain firm cases") == CommandResult {
      stdout: """
        Case A in state

        deadline a = 1 business day after 2027-04-01
          2027-03-20 Sat  RESTART (moves no date, but voids earlier marks)
          2027-04-01 Thu  start, not counted
          2027-04-02 Fri  day 1 of 1
          => 2027-04-02 Fri, reopened

        deadline b = 1 business day after 2027-04-01
          2027-03-20 Sat  RESTART (no effect, since the count hadn't begun)
          2027-04-01 Thu  start, not counted
          2027-04-02 Fri  day 1 of 1
          => 2027-04-02 Fri, met 2027-03-20

        """,
    }
  })
}
