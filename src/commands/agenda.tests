// The `agenda` command.
import server/scenarios { CommandResult, run_command, write_file }
import ./sample { refused, with_tool }

test "agenda looks a week ahead, and fails only for a listed row with no date" with scenarios {
  with_tool(() => {
    expect run_command("agenda firm running --today 2027-03-23") == CommandResult {
      stdout: """
        case  court  deadline  left            due
        A-1   coast  answer    4 working days  2027-03-30 Tue

        1 open: 0 overdue, 0 with no date.

        """,
    }

    nothing = CommandResult { stdout: "0 open: 0 overdue, 0 with no date.\n" }
    expect run_command("agenda firm running --today 2027-03-22") == nothing
    write_file("town", `court town under coast {}`)
    expect run_command("agenda firm town stayed --today 2027-03-22 --court town") == nothing
    stayed = run_command("agenda firm town stayed --today 2027-03-22 --court coast")
    expect stayed.exit_code == 1 and stayed.stderr == "prazo: 2 dates couldn't be derived\n"
  })
}

test "agenda counts each case's own working days" with scenarios {
  source = `
    case "Z" in city {
      deadline answer = 5 business days after 2027-03-04
      deadline fees = 2027-03-13
      deadline proof = 2027-03-05
      date hearing = 2027-03-08
    }
    case "B" in state {
      suspended: 2027-03-09 to 2027-03-10
      deadline answer = 2027-03-12
      deadline reply = first business day after 2027-03-05
      deadline costs = 2 days after 2027-03-04
      deadline old = 2025-11-28
    }
    `
  with_tool(() => {
    write_file("cases", source)
    expect run_command("agenda firm cases --today 2027-03-05") == CommandResult {
      stdout: """
        case  court  deadline  left            due
        B     state  old       OVERDUE         2025-11-28 Fri
        Z     city   proof     TODAY           2027-03-05 Fri
        B     state  costs     0 working days  2027-03-06 Sat
        B     state  reply     1 working day   2027-03-08 Mon
        Z     city   answer    4 working days  2027-03-12 Fri
        B     state  answer    3 working days  2027-03-12 Fri

        6 open: 1 overdue, 0 with no date.

        """,
    }
  })
}

test "agenda keeps to a court and the horizon" with scenarios {
  source = `
    case "A" in state { follow judgment(2027-03-01) }
    case "B" in far { follow judgment(2027-02-01) }
    case "C" in city {
      suspended: every day since 2027-03-02 as "Stay"
      follow judgment(2027-02-25)
      met appeal on 2027-03-01
    }
    `
  with_tool(() => {
    write_file("cases", source)
    expect run_command("agenda firm cases --today 2027-03-03 --days 0 --court state --horizon 30")
      == CommandResult {
        exit_code: 1,
        stdout: """
          case  court  deadline       left     due
          C     city   appeal         NO DATE  ERROR: no suitable day within the horizon of 30 days from 2027-03-02
          C     city   clarification  OVERDUE  2027-03-01 Mon
          A     state  clarification  TODAY    2027-03-03 Wed

          3 open: 1 overdue, 1 with no date.

          """,
        stderr: "prazo: 1 date couldn't be derived\n",
      }
  })
}

test "agenda leaves out what was met or waived by today" with scenarios {
  source = `
    case "A" in state {
      follow judgment(2027-03-01)
      follow judgment(2027-03-10) as again
      waived clarification on 2027-03-02
      met appeal on 2027-03-09
      met again.clarification on 2027-03-10
      met again.appeal on 2027-03-11
    }
    case "B" in city {
      follow judgment(2027-03-01)
      met appeal on 2027-03-02
      restart appeal on 2027-03-04
    }
    case "C" in far {
      follow judgment(2027-03-01)
      met clarification on 2027-03-03
      met appeal on 2027-03-02
      restart appeal on 2027-03-04
      met appeal on 2027-03-11
    }
    `
  with_tool(() => {
    write_file("cases", source)
    expect run_command("agenda firm cases --today 2027-03-10 --days 10") == CommandResult {
      stdout: """
        case  court  deadline       left            due
        B     city   clarification  OVERDUE         2027-03-03 Wed
        C     far    appeal         1 working day   2027-03-11 Thu, reopened
        B     city   appeal         2 working days  2027-03-12 Fri, reopened
        A     state  again.appeal   5 working days  2027-03-17 Wed

        4 open: 1 overdue, 0 with no date.

        """,
    }
  })
}

test "agenda leaves out what was archived by today" with scenarios {
  source = `
    case "A" in state {
      follow judgment(2027-03-01)
      archived on 2027-03-05
    }
    case "B" in state {
      follow judgment(2027-03-01)
      archived on 2027-03-06
    }
    case "C" in city {
      follow judgment(2027-02-01)
      archived on 2027-02-26
      deadline costs = 3 business days after 2027-03-04
    }
    `
  with_tool(() => {
    write_file("cases", source)
    expect run_command("agenda firm cases --today 2027-03-05") == CommandResult {
      stdout: """
        case  court  deadline       left            due
        B     state  clarification  OVERDUE         2027-03-03 Wed
        B     state  appeal         1 working day   2027-03-08 Mon
        C     city   costs          2 working days  2027-03-10 Wed

        3 open: 1 overdue, 0 with no date.

        """,
    }
  })
}

test "a void mark stays void when a closure moves the start up to the restart" with scenarios {
  source = `
    case "A" in state {
      date notice = first business day after 2027-03-01
      deadline appeal = 5 business days after notice
      deadline reply = 2 business days after appeal
      met appeal on 2027-03-03
      waived reply on 2027-03-03
      restart appeal on 2027-03-04
    }
    `
  flood = each("", `announce in state { closed: 2027-03-02 to 2027-03-03 as "Flood" }`)
  with_tool(() => {
    write_file("cases", "{source}{flood}")
    expect run_command("agenda firm cases --today 2027-03-08") == CommandResult {
      stdout: """
        case  court  deadline  left            due
        A     state  appeal    3 working days  2027-03-11 Thu, reopened

        1 open: 0 overdue, 0 with no date.

        """,
    }
  })
}

test "a step can be named met or waived" with scenarios {
  source = `
    case "A" in state {
      date met = 2027-03-01
      deadline waived = 2 business days after met
      met waived on 2027-03-03
      deadline fees = 2027-03-13
    }
    `
  with_tool(() => {
    write_file("cases", source)
    expect run_command("agenda firm cases --today 2027-03-05")
      == CommandResult { stdout: "0 open: 0 overdue, 0 with no date.\n" }
  })
}

test "agenda refuses a missing date, a bad value or an unknown court" with scenarios {
  with_tool(() => {
    expect run_command("agenda firm running --today 2027-03-01 --days 3660").exit_code == 0
    expect run_command("agenda firm running --today 2027-03-01 --court town")
      == refused("there's no court named `town`")
    options = each(
      "",
      "--today 2027-02-29",
      "--today 10000-01-01",
      "--today 2027-03-01 --days -1",
      "--today 2027-03-01 --days 3661",
      "--today 2027-03-01 --days week",
      "--today 2027-03-01 --horizon 0",
    )
    result = run_command("agenda firm running {options}")
    expect result.exit_code == 2 and result.stdout == ""
  })
}
