// Which sources are believed or outvoted, and what that does to the aim.

import /src/correction { Survey }
import /src/units { second }
import /steerer {
  accuracy_at, ahead_by, ask_all, estimate_of, exchange, millisecond, new_steerer, poll,
  poll_rounds, round_at, standings, start,
}

test "nobody is believed until most of the sources overlap" {
  var steerer = new_steerer(3)
  poll(edit steerer, start, ahead_by([0, second, none]))
  expect standings(steerer) == [:unconfirmed, :unconfirmed, :unconfirmed]

  poll(edit steerer, start + 16 * second, ahead_by([0, second, 0]))
  expect standings(steerer) == [:believed, :outvoted, :believed]
  expect steerer.standing(each(-1, 3)) is none
}

test "nobody is believed once the majority breaks up" {
  var steerer = new_steerer(2)
  poll(edit steerer, start, ahead_by([0, 0]))
  poll(edit steerer, start + 16 * second, ahead_by([0, second]))
  expect standings(steerer) == [:unconfirmed, :unconfirmed]
}

test "an outvoted source is seldom asked, and is believed again once it mends" {
  var steerer = new_steerer(3)
  poll(edit steerer, start, ahead_by([0, second, 0]))
  expect ask_all(edit steerer, start + 1000 * second) == [0, 2]

  // Its old samples lose it one more vote before its new reply is in, so it takes a second round.
  poll(edit steerer, round_at(1), ahead_by([0, 0, 0]))
  poll(edit steerer, round_at(2), ahead_by([0, 0, 0]))
  expect standings(steerer) == [:believed, :believed, :believed]
}

test "sources that never agreed aren't believed just because their ranges have widened" {
  var steerer = new_steerer(3)
  poll(edit steerer, start, ahead_by([0, second, 1000 * second]))
  expect steerer.steer(start + 86_400 * second, :idle).accuracy is none
  expect standings(steerer) == [:unconfirmed, :unconfirmed, :unconfirmed]
}

test "an outvoted source's replies don't move the estimate" {
  var steerer = new_steerer(3)
  poll(edit steerer, start, ahead_by([0, second, 0]))
  before = copy estimate_of(steerer)
  poll(edit steerer, start + 86_400 * second, ahead_by([none, each(second, -second, 0), none]))
  expect estimate_of(steerer) == before
}

test "a source that's long gone can't settle a dispute, or move the clock" {
  var steerer = new_steerer(3)
  poll(edit steerer, start, ahead_by([none, none, 3 * second]))
  for round in 1..=9 { poll(edit steerer, start + round * 10_000 * second, []) }

  poll(edit steerer, start + 100_000 * second, ahead_by([second, 2 * second, none]))
  expect standings(steerer) == [:outvoted, :outvoted, :believed]
  expect accuracy_at(steerer, start + 100_001 * second).offset_ns == 0
}

test "a dispute in an outage doesn't stop a slew that's certain to be needed" {
  var steerer = new_steerer(3)
  poll(edit steerer, start, ahead_by([60 * second, 60 * second + 15 * millisecond, 61 * second]))
  poll_rounds(edit steerer, 1, 5, [])

  // By now, the bad source just overlaps one of the old ranges.
  poll(edit steerer, round_at(5), ahead_by([none, none, 61_125 * millisecond]))
  expect standings(steerer) == [:outvoted, :believed, :outvoted]
  expect steerer.steer(round_at(5) + second, :recording).speed_ppb == 500_000
}

test "the aim outlasts the majority, but not a vote that leaves nobody believed" {
  var steerer = new_steerer(3)
  poll(edit steerer, start, ahead_by([60 * second, 60 * second, -1000 * second]))

  // No drift has been learned, so there's none to drop.
  now = round_at(1)
  poll(edit steerer, now, ahead_by([none, 70 * second, none]))
  expect standings(steerer) == [:unconfirmed, :unconfirmed, :outvoted]
  expect steerer.steer(now + second, :recording).speed_ppb == 500_000

  expect steerer.report(exchange(2, now, 65 * second, trip: 20 * second)) == :accepted
  expect standings(steerer) == [:outvoted, :outvoted, :outvoted]
  advice = steerer.steer(now + 40 * second, each(Survey.all))
  expect advice.step_ns == 0 and advice.speed_ppb == 0

  // The uncertainty still covers whichever of them is right.
  expect advice.accuracy is some(accuracy) and accuracy.uncertainty_ns > 69 * second
}
