// The tests of the commands run the real main on a simulated machine, which has this sample firm.
import server/scenarios { CommandResult }
import ../main

// March 2027 begins on a Monday, and Good Friday is the 26th.
const firm = `
  calendar weekend = saturday or sunday
  calendar holidays = easter - 2 as "Good Friday" or april 21 as "Tiradentes"
  calendar business = every day except closed
  court state { closed: weekend }
  court city under state { closed: 2027-03-09 as "Feast" }
  court coast under state { closed: holidays }
  court far { closed: weekend }
  chain judgment(notice) {
    deadline clarification = 2 business days after notice
    deadline appeal = 5 business days after notice
  }
  `

const running = `
  case "A-1" in coast {
    date notice = 2027-03-24
    deadline answer = 3 business days after notice
    deadline reply = 2 business days after answer
  }
  `

const stayed = `
  case "B-2" in coast {
    suspended: every day since 2027-03-26 as "Stayed"
    deadline answer = 3 business days after 2027-03-24
    deadline reply = 2 business days after answer
    deadline fee = first business day after 2027-03-24
  }
  `

// A scene writes any other files that it needs, and then calls `run_command`.
pub fn with_tool(scene: fn()) {
  scenarios.run(
    main.main,
    autostart: false,
    files: [("firm", firm), ("running", running), ("stayed", stayed)],
    scene,
  )
}

pub fn refused(message: Str) -> CommandResult {
  CommandResult { exit_code: 2, stderr: "prazo: {message}\n" }
}
