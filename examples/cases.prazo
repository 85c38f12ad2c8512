# Made-up cases.

case "1001-27" in sao_paulo {
  follow judgment(2026-12-14)
  waived clarification on 2027-01-21
  met appeal on 2027-02-10
}

case "1002-27" in santos {
  follow judgment(2027-02-01)
  met clarification on 2027-02-11
  waived appeal on 2027-02-15  # The restart below voids this.
  date ruling = gazette(2027-03-01)
  restart appeal on ruling as "Embargos de declaração (CPC art. 1.026)"
}

case "1003-27" in tjrj {
  suspended: 2027-02-22 to 2027-02-26 as "Settlement talks"
  date notice = portal(2027-02-01, 2027-02-18)
  deadline answer = term(notice, 15)
}

case "1004-27" in santos {
  deadline fees = 3 business days after 2027-02-04
  met fees on 2027-02-12
  date hearing = 2027-03-10
  deadline witnesses = 5 business days before hearing
}

case "0907-26" in sao_paulo {
  follow judgment(2026-08-03)
  met clarification on 2026-08-07
  archived on 2026-09-01  # This deals with the appeal and the reply.
}
