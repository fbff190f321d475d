const soul = Sound.programme(:soul)
const folk = Sound.programme(:folk)

// Follows a soul fan with two minutes of patience, who starts on station 0.
fn follow(minutes: List<List<Sound>>) -> List<(Int?, Reason?)> {
  fan = Listener { name: "Mabel", likes: [:soul], patience: 2 }
  var tuning = Tuning { dial: 0 }, trail = List<(Int?, Reason?)>()
  for sounds in minutes {
    tuning = fan.tune(tuning, sounds)
    trail.push((tuning.station(), tuning.reason))
  }

  trail
}

test "a listener sits through as many dull minutes as their patience, and then moves" {
  expect follow([[:advert, soul], [folk, soul], [:advert, soul]])
    == [(0, none), (0, none), (1, :bored)]
}

test "something that they like restores their patience" {
  expect follow([[folk, soul], [folk, soul], [soul, soul], [folk, soul], [folk, soul]])
    == List.filled(5, (0, none))
}

test "silence and fading drive a listener away at once" {
  expect follow([[:silence, soul]]) == [(1, :bored)]
  expect follow([[:faded, soul]]) == [(1, :faded)]
}

test "the dial skips what they don't like, and wraps around" {
  expect follow([[:faded, folk, soul, soul], [soul, soul, :faded, :advert]])
    == [(2, :faded), (0, :faded)]
}

test "with nothing to like they switch off, and later carry on up the dial" {
  expect follow([[:silence, folk], [:advert, folk], [soul, soul]])
    == [(none, :bored), (none, none), (1, :switched_on)]
  expect follow([[:faded, folk], [soul, folk]]) == [(none, :faded), (0, :switched_on)]
}
