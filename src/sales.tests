import ./broadcast
import ./forecast { Forecast, Swell }
import ./samples { advert, commercial_break, fan, record, running }

test "a listener who leaves before the last minute pays nothing" {
  aired = commercial_break()
  expect sale(aired, 0, 0) is none
  expect sale(aired, 0, 1)?.hearers == [1]
  expect takings(aired, 0) == 6
}

test "listeners who were won from a rival pay too" { expect takings(commercial_break(), 1) == 8 }

test "an advertisement that fades for even a minute pays nothing" {
  start = each(5..8)
  expect takings(commercial_break([Swell { station: 0, start, end: start + 1 }]), 0) == 0
}

test "advertisements pay in the first and last minutes of the hour" {
  aired = broadcast.play(
    Forecast { stations: 2, audience: [fan("Ann", :soul, 2, 0)], swells: [] },
    [running([advert(1, 3, 2), record(2, :soul, 56), advert(3, 5, 2)]), running([])],
  )
  expect (takings(aired, 0), takings(aired, 1)) == (8, 0)
}
