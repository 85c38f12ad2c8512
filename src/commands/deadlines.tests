// The `deadlines` command.
import server/scenarios { CommandResult, run_command, write_file }
import ./sample { with_tool }

test "deadlines lists every case, and an error doesn't hide the other dates" with scenarios {
  with_tool(() => {
    expect run_command("deadlines firm running").exit_code == 0
    expect run_command("deadlines firm stayed running --horizon 90") == CommandResult {
      exit_code: 1,
      stdout: """
        case  court  deadline  due
        B-2   coast  answer    ERROR: no suitable day within the horizon of 90 days from 2027-03-26
        B-2   coast  reply     ERROR: depends on answer: no suitable day within the horizon of 90 days from 2027-03-26
        B-2   coast  fee       2027-03-25 Thu
        A-1   coast  answer    2027-03-30 Tue
        A-1   coast  reply     2027-04-01 Thu

        """,
      stderr: "prazo: 2 dates couldn't be derived\n",
    }
  })
}

test "deadlines shows what each deadline's marks come to" with scenarios {
  source = `
    case "A" in state {
      follow judgment(2027-03-01)
      waived clarification on 2027-03-02
      met clarification on 2027-03-04
      met appeal on 2027-03-09
      met appeal on 2027-03-08
    }
    case "B" in state {
      follow judgment(2027-03-01)
      restart clarification on 2027-03-01
      met clarification on 2027-02-26
      restart appeal on 2027-03-10
      restart appeal on 2027-03-03
      met appeal on 2027-03-05
      deadline reply = 2 business days after appeal
      waived reply on 2027-03-05
    }
    case "C" in state {
      follow judgment(2027-03-01)
      waived clarification on 2027-03-31
      met appeal on 2027-03-02
      met appeal on 2027-03-03
      restart appeal on 2027-03-03
    }
    `
  with_tool(() => {
    write_file("cases", source)
    expect run_command("deadlines firm cases") == CommandResult {
      stdout: """
        case  court  deadline       due
        A     state  clarification  2027-03-03 Wed, met LATE 2027-03-04
        A     state  appeal         2027-03-08 Mon, met 2027-03-08
        B     state  clarification  2027-03-03 Wed, reopened
        B     state  appeal         2027-03-17 Wed, reopened
        B     state  reply          2027-03-19 Fri, waived 2027-03-05
        C     state  clarification  2027-03-03 Wed, waived 2027-03-31
        C     state  appeal         2027-03-10 Wed, met 2027-03-03

        """,
    }
  })
}

test "deadlines shows the earliest archiving below each deadline, unless it's marked"
    with scenarios {
  source = `
    case "A" in state {
      follow judgment(2027-03-01)
      waived clarification on 2027-03-20
      archived on 2027-03-04
      met appeal on 2027-03-09
    }
    case "B" in state {
      follow judgment(2027-03-01)
      archived on 2027-03-10
      deadline costs = 2027-04-05
      archived on 2027-04-01
      deadline fees = 2027-04-06
    }
    case "C" in far {
      archived on 2027-01-04
      deadline answer = 2027-03-01
      archived on 2027-03-20
      archived on 2027-03-15
    }
    `
  with_tool(() => {
    write_file("cases", source)
    expect run_command("deadlines firm cases") == CommandResult {
      stdout: """
        case  court  deadline       due
        A     state  clarification  2027-03-03 Wed, waived 2027-03-20
        A     state  appeal         2027-03-08 Mon, met LATE 2027-03-09
        B     state  clarification  2027-03-03 Wed, archived 2027-03-10
        B     state  appeal         2027-03-08 Mon, archived 2027-03-10
        B     state  costs          2027-04-05 Mon, archived 2027-04-01
        B     state  fees           2027-04-06 Tue
        C     far    answer         2027-03-01 Mon, archived 2027-03-15

        """,
    }
  })
}

test "a step can be named archived" with scenarios {
  source = `
    case "A" in state {
      date archived = 2027-03-01
      deadline fees = 2 business days after archived
      archived on 2027-03-02
    }
    case "B" in state {
      deadline archived = 2027-03-05
      met archived on 2027-03-04
    }
    `
  with_tool(() => {
    write_file("cases", source)
    expect run_command("deadlines firm cases") == CommandResult {
      stdout: """
        case  court  deadline  due
        A     state  fees      2027-03-03 Wed, archived 2027-03-02
        B     state  archived  2027-03-05 Fri, met 2027-03-04

        """,
    }
  })
}

test "deadlines derives each kind of step around a suspension" with scenarios {
  source = `
    case "A" in city {
      suspended: 2027-03-03 to 2027-03-04
      deadline paused = 3 days after 2027-03-01
      deadline running = 3 days after 2027-03-01 ignoring suspensions
      deadline sooner = earlier of paused and running
      deadline rolled = first business day on or before paused
      deadline chosen = if running is in business then rolled else paused
    }
    `
  with_tool(() => {
    write_file("cases", source)
    expect run_command("deadlines firm cases") == CommandResult {
      stdout: """
        case  court  deadline  due
        A     city   paused    2027-03-06 Sat
        A     city   running   2027-03-04 Thu
        A     city   sooner    2027-03-04 Thu
        A     city   rolled    2027-03-05 Fri
        A     city   chosen    2027-03-05 Fri

        """,
    }
  })
}

test "a rule that counts from its second argument can be restarted inside another" with scenarios {
  source = `
    rule from_second(x, y) { date due = 3 business days after y }
    rule answer(served, other) {
      date begins = later of served and other
      date counted = from_second(other, begins)
      date due = later of served and counted
    }
    case "A" in state {
      deadline a = answer(2027-03-01, 2027-03-02)
      archived on 2027-03-05
      restart a on 2027-03-15
      deadline b = answer(2027-03-01, 2027-03-02)
    }
    `
  with_tool(() => {
    write_file("cases", source)
    expect run_command("deadlines firm cases") == CommandResult {
      stdout: """
        case  court  deadline  due
        A     state  a         2027-03-18 Thu, reopened
        A     state  b         2027-03-05 Fri

        """,
    }
  })
}
