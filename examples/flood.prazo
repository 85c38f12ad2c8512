announce in santos {
  closed: 2027-03-04 to 2027-03-05 as "Flood"
}
