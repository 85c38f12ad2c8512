// How a mistake in a file is reported, whichever command reads it.
import server/scenarios { CommandResult, run_command, write_file }
import ./sample { refused, with_tool }

test "bad input is refused, with its place" with scenarios {
  with_tool(() => {
    write_file("again", "\ncalendar weekend = sunday")
    write_file("reserved", "calendar may = sunday")
    expect run_command("days firm again --calendar weekend --from 2027-01-01")
      == refused("again:2:10: `weekend` is already defined")
    expect run_command("days reserved --calendar monday --from 2027-01-01")
      == refused("reserved:1:10: `may` is a word of the language, so it can't be a name")
    expect run_command("days gone --calendar monday --from 2027-01-01")
      == refused("gone: no such file or folder")
    expect run_command("days firm --calendar 'monday friday' --from 2027-01-01")
      == refused("--calendar: expected the end of the calendar, but found `friday`")
  })
}

test "a misworded closure is refused, so that it can't close too few days" with scenarios {
  (days, complaint) = each(
    (
      `2027-03-04 and 2027-03-05 as "Flood"`,
      "`and` keeps only the days that are in both, so to list fixed dates, use `or`",
    ),
    ("2027-03-04 until 2027-03-05", "`until` doesn't make a range of dates, so use `to`"),
  )
  source = `case "A" in state { deadline witnesses = 5 business days before 2027-03-10 }`
  with_tool(() => {
    write_file("news", "announce in state \{\n  closed: {days}\n}\n")
    write_file("cases", source)
    expect run_command("moved firm cases --new news") == refused("news:2:22: {complaint}")
  })
}

test "labeled holidays can't be joined by `and`" with scenarios {
  source = `
    case "A" in state {
      deadline witnesses = 5 business days before 2027-03-10
    }
    calendar national = april 21 as "Tiradentes" and may 1 as "Labor Day"
    `
  with_tool(() => {
    write_file("cases", source)
    expect run_command("deadlines firm cases") == refused(
      "cases:4:46: `and` keeps only the days that are in both, so to list days of the year, use `or`"
    )
  })
}

test "a mark on a plain date is refused" with scenarios {
  source = `
    case "A" in state {
      date hearing = 2027-03-01
      met hearing on 2027-03-01
    }
    `
  with_tool(() => {
    write_file("cases", source)
    expect run_command("agenda firm cases --today 2027-03-05")
      == refused("cases:3:7: `hearing` is a date, and only a deadline can be marked")
  })
}

test "a chain can't be archived" with scenarios {
  source = `
    chain ending(notice) {
      deadline costs = 2 business days after notice
      archived on 2027-03-10
    }
    `
  with_tool(() => {
    write_file("cases", source)
    expect run_command("deadlines firm cases") == refused("cases:3:3: only a case can be archived")
  })
}

test "an archiving's date has to be written out" with scenarios {
  source = `
    case "A" in state {
      follow judgment(2027-03-01)
      archived on appeal
    }
    `
  with_tool(() => {
    write_file("cases", source)
    expect run_command("deadlines firm cases")
      == refused("cases:3:15: expected a date, written as YYYY-MM-DD, but found `appeal`")
  })
}

const answer_rule = `
  rule answer(served, hearing) {
    date ends = 15 business days after hearing
    date due = later of served and ends
  }
  `

test "a restart is refused if a count in its rule wouldn't begin again" with scenarios {
  source = `
    case "A" in state {
      deadline a = answer(2027-03-01, 2027-03-02)
      restart a on 2027-03-15
    }
    `
  with_tool(() => {
    write_file("cases", "{answer_rule}\n{source}")
    expect run_command("deadlines firm cases") == refused(
      "cases:7:11: a count in this rule can start before its first argument, so restart that count as a step of its own"
    )
  })
}

test "files that are close to the refused ones still give their dates" with scenarios {
  source = `
    rule joint(served, other) {
      date begins = later of served and other
      date due = 3 business days after begins
    }
    calendar talks = 2027-03-10 to 2027-03-20
    case "A" in state { deadline a = answer(2027-03-01, 2027-03-02) }
    case "B" in state {
      deadline a = joint(2027-03-01, 2027-03-02)
      restart a on 2027-03-15
    }
    case "C" in state {
      closed: friday and march
      closed: monday until 2027-03-08
      suspended: talks and 2027-03-01 to 2027-03-10
      deadline a = 3 business days after 2027-03-04
    }
    `
  with_tool(() => {
    write_file("cases", "{answer_rule}\n{source}")
    expect run_command("deadlines firm cases") == CommandResult {
      stdout: """
        case  court  deadline  due
        A     state  a         2027-03-23 Tue
        B     state  a         2027-03-18 Thu
        C     state  a         2027-03-15 Mon

        """,
    }
  })
}

test "a restart on a date that depends on it is refused" with scenarios {
  source = `
    case "A" in state {
      follow judgment(2027-03-01)
      deadline reply = 2 business days after appeal
      restart appeal on reply
    }
    `
  with_tool(() => {
    write_file("cases", source)
    expect run_command("deadlines firm cases")
      == refused("cases:4:11: a step can't be restarted on a date that depends on it")
  })
}
