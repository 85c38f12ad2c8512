import ./calendar { Calendar, union }
import ./helpers { on }
import ./stream { Walk }

test "a day that's excluded twice has one entry, with both reasons" {
  flood = Calendar.pattern(:span(on("2027-03-05"), on("2027-03-05"))).with_label("Flood")
  calendar = Calendar.pattern(:every_day).without(union([:pattern(:weekly(:friday)), flood]))
  walk = Walk { origin: on("2027-03-03"), direction: :forward }
  expect entries(Count { calendar, walk, from: 1, length: 2 }, 4) == [
    Entry { day: on("2027-03-04"), verdict: :counted(1) },
    Entry { day: on("2027-03-05"), verdict: :skipped([["Friday"], ["Flood"]]) },
    Entry { day: on("2027-03-06"), verdict: :counted(2) },
  ]
}
