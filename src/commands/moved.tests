// The `moved` command.
import server/scenarios { CommandResult, run_command, write_file }
import ./sample { refused, with_tool }

test "moved lists what an announcement changes" with scenarios {
  with_tool(() => {
    write_file("flood", `announce in state { closed: 2027-04-01 as "Flood" }`)
    expect run_command("moved firm running --new flood") == CommandResult {
      stdout: """
        case  court  deadline  change       was             now
        A-1   coast  reply     1 day later  2027-04-01 Thu  2027-04-02 Fri

        1 of 2 deadlines moved.

        """,
    }

    expect run_command("moved firm running flood --new ./flood")
      == refused("flood is the announcement, so name it only after --new")
    expect run_command("moved firm running --new stayed")
      == refused("stayed: an announcement can't add cases")
    expect run_command("moved firm running") == refused("--new is needed")
    expect run_command("moved --new flood") == refused("name at least one file before --new")
    expect run_command("moved firm running --new gone") == refused("gone: no such file or folder")
  })
}

const two_announcements: List<(Text, Text)> = [
  ("fee", `case "C-3" in state { deadline fee = 1 business day after 2027-05-31 }`),
  ("flood", `announce in state { closed: 2027-04-01 }`),
  ("strike", `announce in state { closed: 2027-06-01 }`),
]

test "moved lists what both of two announcements move" with scenarios {
  with_tool(() => {
    for (name, text) in two_announcements { write_file(name, text) }
    expect run_command("moved firm running fee --new flood --new strike") == CommandResult {
      stdout: """
        case  court  deadline  change       was             now
        A-1   coast  reply     1 day later  2027-04-01 Thu  2027-04-02 Fri
        C-3   state  fee       1 day later  2027-06-01 Tue  2027-06-02 Wed

        2 of 3 deadlines moved.

        """,
    }
  })
}

test "no file after --new is dropped or taken as old" with scenarios {
  with_tool(() => {
    for (name, text) in two_announcements { write_file(name, text) }
    command =
      "moved firm running fee {each("--new flood", "--new=flood")} {each("", "--horizon 9")}"
    expect run_command("{command} {each("--new strike", "--new=strike")}").stdout
      .ends_with("2 of 3 deadlines moved.\n")
    expect run_command("{command} {each("strike", "-- strike", "strike --new fee")}")
      == refused("strike comes after --new, so name it earlier, or give it a --new of its own")
  })
}

test "an announcement whose lines end with a lone CR isn't lost in its first comment"
    with scenarios {
  with_tool(() => {
    write_file("flood", "# From the gazette\rannounce in state \{ closed: 2027-04-01 }\r")
    expect run_command("moved firm running --new flood").stdout
      .ends_with("1 of 2 deadlines moved.\n")
  })
}

test "moved shows marks beside the new dates" with scenarios {
  source = `
    case "A" in state {
      follow judgment(2027-03-01)
      met clarification on 2027-03-03
      met appeal on 2027-03-09
      deadline witnesses = 3 business days before 2027-03-08
      met witnesses on 2027-03-03
    }
    `
  with_tool(() => {
    write_file("cases", source)
    write_file("flood", `announce in state { closed: 2027-03-04 as "Flood" }`)
    expect run_command("moved firm cases --new flood") == CommandResult {
      stdout: """
        case  court  deadline   change         was             now
        A     state  appeal     1 day later    2027-03-08 Mon  2027-03-09 Tue, met 2027-03-09
        A     state  witnesses  1 day EARLIER  2027-03-03 Wed  2027-03-02 Tue, met LATE 2027-03-03

        2 of 3 deadlines moved.

        """,
    }
  })
}

test "moved still lists an archived deadline" with scenarios {
  source = `
    case "A" in state {
      follow judgment(2027-03-01)
      archived on 2027-03-02
    }
    `
  with_tool(() => {
    write_file("cases", source)
    write_file("flood", `announce in state { closed: 2027-03-04 as "Flood" }`)
    expect run_command("moved firm cases --new flood") == CommandResult {
      stdout: """
        case  court  deadline  change       was             now
        A     state  appeal    1 day later  2027-03-08 Mon  2027-03-09 Tue, archived 2027-03-02

        1 of 2 deadlines moved.

        """,
    }
  })
}

test "moved lists dates that are lost, gained and put off, in different courts" with scenarios {
  source = `
    case "A" in city { follow judgment(2027-03-01) }
    case "B" in far {
      follow judgment(2027-03-01)
      deadline review = first (monday and closed) day after 2027-03-01
    }
    `
  flood = `announce in far { closed: 2027-03-08 }`
  stay = `announce in state { suspended: every day since 2027-03-05 }`
  with_tool(() => {
    write_file("cases", source)
    write_file("flood", flood)
    write_file("stay", stay)
    expect run_command("moved firm cases --new flood --new stay --horizon 30") == CommandResult {
      exit_code: 1,
      stdout: """
        case  court  deadline  change         was             now
        A     city   appeal    LOST ITS DATE  2027-03-08 Mon  ERROR: no suitable day within the horizon of 30 days from 2027-03-05
        B     far    appeal    1 day later    2027-03-08 Mon  2027-03-09 Tue
        B     far    review    gained a date  no date         2027-03-08 Mon

        3 of 5 deadlines moved.

        """,
      stderr: "prazo: 1 date couldn't be derived\n",
    }
  })
}
