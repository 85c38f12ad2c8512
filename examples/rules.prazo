# Sample rules. A rule's result is its last step.

# A notice in the electronic gazette is published on the next business day (CPC art. 224 §2).
rule gazette(available) {
  date published = first business day after available ignoring suspensions
}

# A notice on the court's portal takes effect when it's opened, or else ten days after it was sent,
# and always on a business day (Lei 11.419 art. 5).
rule portal(sent, opened) {
  date lapsed = 10 days after sent ignoring suspensions
  date seen = earlier of opened and lapsed
  date served = first business day on or after seen ignoring suspensions
}

# A term counts business days (CPC art. 219), and neither begins nor ends on a day of short hours
# (art. 224 §1).
rule term(notice, length: number) {
  date begins = first full_business day after notice
  date ends = length business days on or after begins
  date due = first full_business day on or after ends
}

# What follows a judgment. The reply supposes that the appeal's notice is available on its last day.
chain judgment(available) {
  date notice = gazette(available)
  deadline clarification = term(notice, 5)
  deadline appeal = term(notice, 15)
  date appeal_notice = gazette(appeal)
  deadline reply = term(appeal_notice, 15)
}
