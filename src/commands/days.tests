// The `days` command.
import server/scenarios { CommandResult, run_command, write_file }
import ./sample { refused, with_tool }

test "days lists the start of an endless calendar" with scenarios {
  with_tool(() => {
    expect run_command("days firm --calendar 'holidays except weekend' --from 2029-01-01 -n 3")
      == CommandResult { stdout: "2029-03-30 Fri\n2030-04-19 Fri\n2031-04-11 Fri\n" }
  })
}

test "days needs a court for a calendar that depends on one" with scenarios {
  with_tool(() => {
    expect run_command("days firm --calendar business --court coast --from 2027-03-25 -n 2")
      == CommandResult { stdout: "2027-03-25 Thu\n2027-03-29 Mon\n" }
    expect run_command("days firm --calendar business --from 2027-03-25")
      == refused("that calendar depends on the court, so name one with --court")
    expect run_command("days firm --calendar business --court town --from 2027-03-25")
      == refused("there's no court named `town`")
  })
}

test "days uses the court's own days and those of the court above it" with scenarios {
  with_tool(() => {
    write_file("town", `court town under coast { closed: march 29 }`)
    expect run_command("days firm town --calendar business --court town --from 2027-03-26 -n 1")
      == CommandResult { stdout: "2027-03-30 Tue\n" }
  })
}

test "days stops with an error at the horizon" with scenarios {
  with_tool(() => {
    expect run_command("days firm --calendar holidays --from 2027-03-26 --horizon 30")
      == CommandResult {
        exit_code: 1,
        stdout: "2027-03-26 Fri\n2027-04-21 Wed\n",
        stderr: "prazo: no suitable day within the horizon of 30 days from 2027-04-22\n",
      }
  })
}

test "days includes what's announced in the court above" with scenarios {
  feasts = `
    announce in state { closed: easter - 2 or easter + 60 or last friday since 2027-04-01 }
    `
  with_tool(() => {
    write_file("feasts", feasts)
    options = "--calendar 'closed except weekend' --court city --from 2027-03-01 -n 5"
    expect run_command("days firm feasts {options}") == CommandResult {
      stdout: "2027-03-09 Tue\n2027-03-26 Fri\n2027-04-30 Fri\n2027-05-27 Thu\n2027-05-28 Fri\n",
    }
  })
}

test "days finds a day at the very edge of the horizon, and not one past it" with scenarios {
  dates = "2027-03-05 or 2027-04-04 or 2027-05-05"
  with_tool(() => {
    expect run_command("days firm --calendar '{dates}' --from 2027-03-01 --horizon 30")
      == CommandResult {
        exit_code: 1,
        stdout: "2027-03-05 Fri\n2027-04-04 Sun\n",
        stderr: "prazo: no suitable day within the horizon of 30 days from 2027-04-05\n",
      }
  })
}
