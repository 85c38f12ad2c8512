// The sample files in examples/.
import server/scenarios { CommandResult, run_command, write_file }
import ./sample { with_tool }

const example_calendars: [u8] = embed "../../examples/calendars.prazo"
const example_rules: [u8] = embed "../../examples/rules.prazo"
const example_cases: [u8] = embed "../../examples/cases.prazo"
const example_flood: [u8] = embed "../../examples/flood.prazo"

test "the examples give the dates that were counted by hand" with scenarios {
  with_tool(() => {
    write_file("calendars", example_calendars)
    write_file("rules", example_rules)
    write_file("cases", example_cases)
    write_file("flood", example_flood)
    expect run_command("deadlines calendars rules cases") == CommandResult {
      stdout: """
        case     court      deadline       due
        1001-27  sao_paulo  clarification  2027-01-22 Fri, waived 2027-01-21
        1001-27  sao_paulo  appeal         2027-02-11 Thu, met 2027-02-10
        1001-27  sao_paulo  reply          2027-03-05 Fri
        1002-27  santos     clarification  2027-02-11 Thu, met 2027-02-11
        1002-27  santos     appeal         2027-03-23 Tue, reopened
        1002-27  santos     reply          2027-04-16 Fri
        1003-27  tjrj       answer         2027-03-11 Thu
        1004-27  santos     fees           2027-02-11 Thu, met LATE 2027-02-12
        1004-27  santos     witnesses      2027-03-03 Wed
        0907-26  sao_paulo  clarification  2026-08-11 Tue, met 2026-08-07
        0907-26  sao_paulo  appeal         2026-08-25 Tue, archived 2026-09-01
        0907-26  sao_paulo  reply          2026-09-17 Thu, archived 2026-09-01

        """,
    }

    expect run_command("agenda calendars rules cases --today 2027-03-05 --days 21")
      == CommandResult {
        stdout: """
          case     court      deadline   left             due
          1004-27  santos     witnesses  OVERDUE          2027-03-03 Wed
          1001-27  sao_paulo  reply      TODAY            2027-03-05 Fri
          1003-27  tjrj       answer     4 working days   2027-03-11 Thu
          1002-27  santos     appeal     12 working days  2027-03-23 Tue, reopened

          4 open: 1 overdue, 0 with no date.

          """,
      }

    expect run_command("moved calendars rules cases --new flood") == CommandResult {
      stdout: """
        case     court   deadline   change          was             now
        1002-27  santos  appeal     6 days later    2027-03-23 Tue  2027-03-29 Mon, reopened
        1002-27  santos  reply      4 days later    2027-04-16 Fri  2027-04-20 Tue
        1004-27  santos  witnesses  2 days EARLIER  2027-03-03 Wed  2027-03-01 Mon

        3 of 12 deadlines moved.

        """,
    }

    expect run_command("explain calendars rules cases").stdout
      .contains("2026-12-25 Fri  paused: Natal; Recesso forense; CPC art. 220\n")
  })
}
