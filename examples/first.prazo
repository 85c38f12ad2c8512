# A calendar is a set of days. `closed` means the days on which a case's court is closed.
calendar weekend = saturday or sunday
calendar business = every day except closed

court santos {
  closed: weekend or march 9 as "Town holiday"
}

# A chain lists the deadlines that follow from one date.
chain judgment(published) {
  deadline appeal = 5 business days after published
  deadline reply = 3 business days after appeal
}

case "1001-27" in santos {
  follow judgment(2027-03-03)
}
