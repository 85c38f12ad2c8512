import ./helpers { due, refusal }

// The second chain has every kind of step.
const chains = `
  rule wait(from, other, length: number) {
    date begins = later of from and other
    date ends = length days after begins
  }

  chain appeal(notice, length: number) {
    deadline filed = length business days after notice
    deadline reply = 1 business day after filed
  }

  chain everything(a, n: number, b) {
    date copy = b
    deadline early = earlier of a and copy
    deadline late = later of a and copy
    deadline chosen = if a is in weekend then early else late
    deadline waited = wait(a, late, n)
    follow appeal(early, n) as inner
    restart inner.filed on waited
  }
  `

test "a chain's deadlines become the case's, and can be used and restarted" {
  expect due("follow appeal(2027-03-01, 2)  deadline last_word = 1 day after reply", chains)
    == "2027-03-03, 2027-03-04, 2027-03-05"
  expect due("follow appeal(2027-03-01, 2)  restart filed on 2027-03-08", chains)
    == "2027-03-10, 2027-03-11"
}

test "a chain can be followed twice, under a prefix" {
  expect due(
    "follow appeal(2027-03-01, 2)  follow appeal(reply, 1) as again  deadline x = again.filed",
    chains,
  ) == "2027-03-03, 2027-03-04, 2027-03-05, 2027-03-08, 2027-03-05"
}

test "every kind of step keeps its meaning after steps that the case already had" {
  expect due(
    "date x = 2020-01-01  date y = 2027-03-08  follow everything(2027-03-01, 2, y)",
    chains,
  ) == "2027-03-01, 2027-03-08, 2027-03-08, 2027-03-10, 2027-03-12, 2027-03-15"
}

test "each of a chain's parameters gets its own argument, through another chain too" {
  pair = `
    chain pair(a, m: number, b, n: number) {
      deadline x = m days after a
      deadline y = n days after b
      deadline z = 2027-05-05
    }

    chain crossed(a, m: number, b, n: number) { follow pair(b, n, a, m) }
    `
  expect due("follow pair(2027-03-01, 2, 2027-04-01, 5)", pair)
    == "2027-03-03, 2027-04-06, 2027-05-05"
  expect due("follow crossed(2027-03-01, 2, 2027-04-01, 5)", pair)
    == "2027-04-06, 2027-03-03, 2027-05-05"
}

test "a mistake in following a chain is refused" {
  expect refusal(chains, "date reply = 2027-03-01  follow appeal(reply, 2)")
    == "this chain defines `reply` again, so give it a prefix with `as`"
  expect refusal(chains, "follow wait(2027-03-01)")
    == "`wait` isn't a chain that was defined before here"
  expect refusal(chains, "date a.b = 2027-03-01") == "a new name can't have a dot"
  expect refusal(`rule r(a) { follow appeal(a, 1) }`, "")
    == "a rule gives one date, so its steps begin with `date`"
}
