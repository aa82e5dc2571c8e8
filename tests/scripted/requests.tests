// When each source is asked, and which replies are accepted.

import /src/units { second }
import /steerer { Exchange, ahead_by, ask_all, exchange, new_steerer, poll, start }

// Returns the seconds between the first requests to a lone source.
fn poll_intervals(count: Int, is_answering: Bool) -> List<Int> {
  var steerer = new_steerer(1), intervals = List<Int>(), last = 0, seconds = 0
  while intervals.size < count {
    now = start + seconds * second
    if steerer.next_request(now) is not none {
      if seconds > 0 { intervals.push(seconds - last) }
      if is_answering { _ = steerer.report(exchange(0, now, 0)) }
      last = seconds
    }

    seconds += 1
  }

  intervals
}

test "every source is asked at the start, and not again until it's due" {
  var steerer = new_steerer(3)
  expect ask_all(edit steerer, start) == [0, 1, 2]
  expect ask_all(edit steerer, start + 16 * second - 1) == []
  expect ask_all(edit steerer, start + 16 * second) == [0, 1, 2]
}

test "a source is asked less often as it gets better known" {
  var intervals = poll_intervals(70, is_answering: true)
  expect intervals.count(interval => interval == 32) == 8
  intervals.dedup()
  expect intervals == [16, 32, 64, 128, 256, 512, 1024]
}

test "a silent source is asked less often, but never given up" {
  expect poll_intervals(140, is_answering: false)
    == [16, 16, 32, 32, 64, 64, 128, 128, 256, 256, 512, 512] + List.filled(128, 1024)
}

test "a duplicate reply changes nothing" {
  var steerer = new_steerer(2)
  _ = ask_all(edit steerer, start)
  expect steerer.report(exchange(0, start, 0)) == :accepted

  before = copy steerer
  expect steerer.report(exchange(0, start, each(0, second))) == :unrequested
  expect steerer == before
}

test "an unrequested reply changes nothing" {
  var steerer = new_steerer(2)
  expect steerer.next_request(start) == 0

  before = copy steerer
  expect steerer.report(exchange(each(-1, 1, 2), start, 0)) == :unrequested
  expect steerer.report(exchange(0, start + 1, 0)) == :unrequested
  expect steerer == before
}

test "a new request replaces the one before" {
  var steerer = new_steerer(1)
  _ = ask_all(edit steerer, start)
  _ = ask_all(edit steerer, start + 16 * second)
  expect steerer.report(exchange(0, start, 0, trip: 9 * second)) == :unrequested
}

test "an impossible reply doesn't use up the request" {
  var steerer = new_steerer(1)
  _ = ask_all(edit steerer, start)
  good = exchange(0, start, 0)
  before = copy steerer
  expect steerer.report(Exchange { ..good, reply_received: start - 1 }) == :impossible
  expect steerer.report(Exchange { ..good, reply_sent: Int.max_value() }) == :impossible
  expect steerer == before
  expect steerer.report(good) == :accepted
}

test "a reply may be reported after a later call" {
  var steerer = new_steerer(1)
  _ = ask_all(edit steerer, start)
  _ = ask_all(edit steerer, start + second)
  expect steerer.report(exchange(0, start, 0)) == :accepted
}

test "everything is asked again if the clock goes backward" {
  var steerer = new_steerer(2)
  _ = ask_all(edit steerer, start)
  expect ask_all(edit steerer, start - second) == [0, 1]
  expect steerer.report(exchange(0, start, 0)) == :unrequested
}

test "a reply that crosses a step is dropped" {
  var steerer = new_steerer(3)
  poll(edit steerer, start, ahead_by([5 * second, 5 * second, none]))
  expect steerer.steer(start + second, :idle).step_ns != 0
  expect steerer.report(exchange(2, start, 5 * second, trip: 4 * second)) == :unrequested
}
