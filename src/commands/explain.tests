// The `explain` command.
import server/scenarios { CommandResult, run_command, write_file }
import ./sample { refused, with_tool }

test "explain shows every case, or one case, or one step and those that it needs" with scenarios {
  with_tool(() => {
    all = run_command("explain firm running stayed")
    expect all.exit_code == 1 and all.stderr == "prazo: 2 dates couldn't be derived\n"
    one = run_command("explain firm running stayed --case A-1")
    expect one.exit_code == 0 and all.stdout.starts_with("{one.stdout}\nCase B-2 in coast\n")
    part = run_command("explain firm running --case A-1 --step answer")
    expect part.exit_code == 0 and one.stdout.starts_with("{part.stdout}\ndeadline reply")

    expect run_command("explain firm running --case A-2") == refused("there's no case `A-2`")
    expect run_command("explain firm running --case A-1 --step appeal")
      == refused("that case has no date or deadline named `appeal`")
    expect run_command("explain firm running --step answer").exit_code == 2
  })
}

test "explain fails for an error in any case, and not just in the last" with scenarios {
  with_tool(() => {
    result = run_command("explain firm stayed running")
    expect result.exit_code == 1 and result.stderr == "prazo: 2 dates couldn't be derived\n"
  })
}

test "a court that sits only on some days says so of the others" with scenarios {
  source = `
    calendar sittings = monday or wednesday
    court circuit { closed: every day except sittings }
    court island { closed: (every day except sittings) as "No ferry" }
    case "A" in circuit { deadline a = 1 business day after 2027-03-01 }
    case "B" in island { deadline a = 1 business day after 2027-03-01 }
    `
  with_tool(() => {
    write_file("cases", source)
    expect run_command("explain firm cases") == CommandResult {
      stdout: """
        Case A in circuit

        deadline a = 1 business day after 2027-03-01
          2027-03-01 Mon  start, not counted
          2027-03-02 Tue  skipped: not sittings
          2027-03-03 Wed  day 1 of 1
          => 2027-03-03 Wed

        Case B in island

        deadline a = 1 business day after 2027-03-01
          2027-03-01 Mon  start, not counted
          2027-03-02 Tue  skipped: No ferry
          2027-03-03 Wed  day 1 of 1
          => 2027-03-03 Wed

        """,
    }
  })
}

test "explain shows a mark after a rule's result" with scenarios {
  source = `
    rule term(notice) { date due = 2 business days after notice }
    case "A" in city {
      deadline answer = term(2027-03-08)
      met answer on 2027-03-12
    }
    `
  with_tool(() => {
    write_file("cases", source)
    expect run_command("explain firm cases") == CommandResult {
      stdout: """
        Case A in city

        deadline answer = term(2027-03-08)
          where notice = 2027-03-08 Mon
          date due = 2 business days after notice
            2027-03-08 Mon  start, not counted
            2027-03-09 Tue  skipped: Feast
            2027-03-10 Wed  day 1 of 2
            2027-03-11 Thu  day 2 of 2
            => 2027-03-11 Thu
          => 2027-03-11 Thu, met LATE 2027-03-12

        """,
    }
  })
}

test "explain shows a deadline as archived, but not a plain date" with scenarios {
  source = `
    case "A" in city {
      date notice = 2027-03-08
      deadline answer = 2 business days after notice
      archived on 2027-03-12
    }
    `
  with_tool(() => {
    write_file("cases", source)
    expect run_command("explain firm cases") == CommandResult {
      stdout: """
        Case A in city

        date notice = 2027-03-08
          => 2027-03-08 Mon

        deadline answer = 2 business days after notice
          2027-03-08 Mon  start, not counted
          2027-03-09 Tue  skipped: Feast
          2027-03-10 Wed  day 1 of 2
          2027-03-11 Thu  day 2 of 2
          => 2027-03-11 Thu, archived 2027-03-12

        """,
    }
  })
}

test "an early restart that reopens a deadline isn't said to have no effect" with scenarios {
  source = `
    case "A" in state {
      deadline a = 1 business day after 2027-04-01
      met a on 2027-03-01
      restart a on 2027-03-20
      deadline b = 1 business day after 2027-04-01
      met b on 2027-03-20
      restart b on 2027-03-20
    }
    `
  with_tool(() => {
    write_file("cases", source)
    expect run_command("explain firm cases") == CommandResult {
      stdout: """
        Case A in state

        deadline a = 1 business day after 2027-04-01
          2027-03-20 Sat  RESTART (moves no date, but voids earlier marks)
          2027-04-01 Thu  start, not counted
          2027-04-02 Fri  day 1 of 1
          => 2027-04-02 Fri, reopened

        deadline b = 1 business day after 2027-04-01
          2027-03-20 Sat  RESTART (no effect, since the count hadn't begun)
          2027-04-01 Thu  start, not counted
          2027-04-02 Fri  day 1 of 1
          => 2027-04-02 Fri, met 2027-03-20

        """,
    }
  })
}

test "explain shows a step's restarts in order, and the later step that one needs" with scenarios {
  source = `
    case "A" in city {
      suspended: 2027-03-03 as "Talks"
      follow judgment(2027-03-01)
      date ruling = 2027-03-04
      restart clarification on 2027-03-10
      restart clarification on ruling as "Motion"
    }
    `
  with_tool(() => {
    write_file("cases", source)
    expect run_command("explain firm cases --case A --step clarification") == CommandResult {
      stdout: """
        Case A in city

        deadline clarification = 2 business days after 2027-03-01
          2027-03-01 Mon  start, not counted
          2027-03-02 Tue  day 1 of 2
          2027-03-03 Wed  paused: Talks
          2027-03-04 Thu  RESTART: Motion (the count above is dropped)
          2027-03-04 Thu  start, not counted
          2027-03-05 Fri  day 1 of 2
          2027-03-06 Sat  skipped: weekend
          2027-03-07 Sun  skipped: weekend
          2027-03-08 Mon  day 2 of 2
          2027-03-10 Wed  RESTART (the count above had already run out)
          2027-03-10 Wed  start, not counted
          2027-03-11 Thu  day 1 of 2
          2027-03-12 Fri  day 2 of 2
          => 2027-03-12 Fri

        date ruling = 2027-03-04
          => 2027-03-04 Thu

        """,
    }
  })
}

test "explain gives the top court's reasons first, however many closures are on file"
    with scenarios {
  closures = `
    announce in city { closed: 2027-03-03 as "Strike" }
    announce in state { closed: 2027-03-03 as "Power cut" }
    announce in state { closed: 2026-09-15 }
    announce in state { closed: 2026-02-15 }
    announce in state { closed: 2026-07-15 }
    announce in state { closed: 2026-04-15 }
    announce in state { closed: 2026-11-15 }
    announce in state { closed: 2026-01-15 }
    announce in state { closed: 2026-06-15 }
    announce in state { closed: 2026-10-15 }
    announce in state { closed: 2027-03-02 to 2027-03-03 as "Flood" }
    `
  source = `
    case "A" in city {
      closed: 2027-03-03 as "File missing"
      deadline a = 1 business day after 2027-03-01
    }
    `
  with_tool(() => {
    write_file("closures", closures)
    write_file("cases", source)
    expect run_command("explain firm closures cases") == CommandResult {
      stdout: """
        Case A in city

        deadline a = 1 business day after 2027-03-01
          2027-03-01 Mon  start, not counted
          2027-03-02 Tue  skipped: Flood
          2027-03-03 Wed  skipped: Power cut; Flood; Strike; File missing
          2027-03-04 Thu  day 1 of 1
          => 2027-03-04 Thu

        """,
    }
  })
}
