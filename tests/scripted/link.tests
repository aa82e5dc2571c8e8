// How the polling changes when the link is said to be up.

import /src/units { second }
import /steerer {
  Exchange, Steerer, ahead_by, ask_all, exchange, millisecond, new_steerer, one_second, poll,
  poll_rounds, restarted, round_at, saved_at, settled_steerer, standings, start,
}

// Looks for sources that are due at each whole second from `from`, and has none of them reply.
// Returns the seconds at which `source` is asked.
fn seconds_asked(edit steerer: Steerer, source: Int, from: Int, seconds: Int) -> List<Int> {
  var asked = List<Int>()
  for elapsed in 0..=seconds {
    if ask_all(edit steerer, from + elapsed * second).has(source) { asked.push(elapsed) }
  }

  asked
}

test "once the link is up, a source is polled as a new one is, whatever its standing" {
  var steerer = settled_steerer()
  poll_rounds(edit steerer, 20, 40, [])
  expect standings(steerer) == [:believed, :believed, :outvoted]

  steerer.link_came_up()
  expect seconds_asked(edit steerer, each(0, 2), round_at(39) + 16 * second, 4100)
    == [0, 16, 32, 64, 96, 160, 224, 352, 480, 736, 992, 1504, 2016, 3040, 4064]
}

test "however often the link is said to be up, a source is only asked at the shortest poll" {
  var steerer = new_steerer(1), asked = List<Int>()
  for seconds in 0..=100 {
    if seconds >= 5 { steerer.link_came_up() }
    if ask_all(edit steerer, start + seconds * second) == [0] { asked.push(seconds) }
  }

  now = start + 100 * second
  expect asked == [0, 16, 32, 48, 64, 80, 96]
  expect steerer.steer(now, :idle).next_poll_at == start + 112 * second
  expect steerer.report(exchange(0, start + 96 * second, 0, trip: 2 * second)) == :accepted
}

test "an accepted reply ends the quick polling of its source, even if it's to an earlier request" {
  var steerer = settled_steerer()
  _ = ask_all(edit steerer, saved_at)
  steerer.link_came_up()
  reply = exchange(0, saved_at, 880 * millisecond)
  expect steerer.report(reply) == :accepted
  expect steerer.report(Exchange { ..reply, source: 1, reply_received: start }) == :impossible
  expect steerer.report(Exchange { ..reply, source: 2, request_sent: start }) == :unrequested
  expect ask_all(edit steerer, saved_at + 16 * second) == [1, 2]
}

test "a disturbance or a restart ends the quick polling, and a save holds nothing of it" {
  var told = settled_steerer(), untold = settled_steerer()
  told.link_came_up()
  expect told.save(saved_at) == untold.save(saved_at)

  match each(0..3) {
    0 => {
      told.clock_was_disturbed(saved_at)
      untold.clock_was_disturbed(saved_at)
    }
    1 => expect told.steer(start, :idle) == untold.steer(start, :idle)
    else => {
      doubt = each(:unknown, one_second)
      told = restarted(told, doubt).steerer
      untold = restarted(untold, doubt).steerer
    }
  }

  expect told == untold
}

test "saying that the link is up brings no source back in reach, so it clears no barred one" {
  var steerer = new_steerer(3)
  poll_rounds(edit steerer, 0, 10, ahead_by([0, second, 0]))
  poll_rounds(edit steerer, 10, 110, ahead_by([0, none, 0]))
  poll_rounds(edit steerer, 110, 220, [])

  // The good ones' ranges now take in what the bad one says, and it's the only one to reply.
  now = round_at(220)
  steerer.link_came_up()
  expect not steerer.steer(now, :recording).is_tracking
  poll(edit steerer, now, ahead_by([none, second, none]))
  expect standings(steerer) == [:believed, :outvoted, :believed]
}

test "saying again and again that the link is up doesn't keep a silent source in reach" {
  var steerer = settled_steerer()
  for request in 1..=5 {
    now = saved_at + request * 20 * second
    steerer.link_came_up()
    expect ask_all(edit steerer, now) == [0, 1, 2]
    expect steerer.steer(now, :recording).is_tracking == (request < 4)
  }
}
