// What the commands have in common. Each one's own tests are in commands/.
import server/scenarios { run_command, start_command, write_file }
import ./commands/sample { with_tool }

test "no option is dropped for a later one" with scenarios {
  with_tool(() => {
    (command, option) = each(
      ("deadlines firm running", "--horizon 9"),
      ("agenda firm running", "--today 2027-03-30"),
      ("agenda firm running --today 2027-03-30", "--days 1"),
      ("agenda firm running --today 2027-03-30", "--court state"),
      ("explain firm running", "--case A-1"),
      ("explain firm running --case A-1", "--step reply"),
      ("days firm --from 2027-01-01", "--calendar monday"),
      ("days firm --calendar monday", "--from 2027-01-01"),
      ("days firm --calendar monday --from 2027-01-01", "--court state"),
      ("days firm --calendar monday --from 2027-01-01", "-n 1"),
    )
    expect run_command("{command} {option}").exit_code == 0
    twice = run_command("{command} {option} {option}")
    expect twice.exit_code == 2 and twice.stderr.contains("was given twice")
  })
}

test "explain and moved keep to the horizon" with scenarios {
  with_tool(() => {
    // Good Friday and the weekend are three days in a row.
    expect run_command("explain firm running --horizon 4").exit_code == 0
    expect run_command("explain firm running --horizon 3").exit_code == 1
    write_file("flood", `announce in state { closed: 2027-03-29 }`)
    expect run_command("moved firm running --new flood --horizon 5").exit_code == 0
    lost = run_command("moved firm running --new flood --horizon 4")
    expect lost.exit_code == 1 and lost.stdout.count("LOST ITS DATE") == 2
  })
}

test "a reader that goes away ends the tool with 141" with scenarios {
  with_tool(() => {
    process = start_command("days firm --calendar weekend --from 2027-01-01")
    process.close_output()
    expect process.wait_for_exit(1m) == 141
  })
}
