// Compares the library's requests with a plain model of the polling rules.

import random
import /src/settings { Settings, default_settings }
import /src/units { billion, second }
import /steerer { Exchange, Steerer }

// What has happened to one source since the start or the last disturbance.
type Event = asked(Int) | replied | link_up

fn is_request(event: Event) -> Bool { event is :asked(_) }

fn requests_since(events: [Event], is_start: fn(Event) -> Bool) -> Int {
  events[(events.find_last_where(is_start) else 0)..].count(is_request)
}

fn last_request(events: [Event]) -> Int? {
  if events.last_where(is_request) is some(:asked(at)) { at } else { none }
}

fn is_in_reach(events: [Event]) -> Bool { requests_since(events, event => event is :replied) < 4 }

fn interval(events: [Event], is_outvoted: Bool, settings: Settings) -> Int {
  // The latest request isn't yet known to have gone unanswered.
  misses = requests_since(events, event => not is_request(event)) - 1
  var doublings = misses / 2
  if events.last_where(event => not is_request(event)) != :link_up {
    if is_outvoted { return settings.max_poll_ns }
    doublings = max(doublings, min(events.count(event => event is :replied), 64) / 8)
  }

  var wait = settings.min_poll_ns
  for _ in 0..doublings { wait = min(2 * wait, settings.max_poll_ns) }
  wait
}

// The clock is right and is never adjusted. Source 2 is an hour ahead.
data Run { settings: Settings, steerer: Steerer, events: List<List<Event>>, now: Int = 0 }

fn Run.due_at(self, source: Int) -> Int {
  asked = last_request(@events[source]) else return @now
  is_outvoted = @steerer.standing(source) == :outvoted
  max(@now, asked + interval(@events[source], is_outvoted, @settings))
}

fn Run.next_poll_at(self) -> Int { min(@due_at(0), min(@due_at(1), @due_at(2))) }

fn Run.ask(edit self) {
  for source in 0..3 {
    if @due_at(source) > @now { continue }

    expect @steerer.next_request(@now) == source
    if last_request(@events[source]) is some(asked) { expect @now - asked >= @settings.min_poll_ns }
    @events[source].push(:asked(@now))
  }

  expect @steerer.next_request(@now) is none
}

// Answers the source's latest request, however long ago that was, and perhaps not for the first
// time.
fn Run.reply(edit self, source: Int) {
  events = @events[source]
  request_sent = last_request(events) else return
  ahead = if source == 2 { 3600 * second } else { 0 }
  receipt = @steerer.report(Exchange {
    source,
    request_sent,
    request_received: request_sent + ahead,
    reply_sent: @now + ahead,
    reply_received: @now,
    source_error_ns: 0,
  })

  is_open = events.last_where(event => event is not :link_up) != :replied
  expect receipt == if is_open { :accepted } else { :unrequested }
  if is_open { @events[source].push(:replied) }
}

fn Run.bring_link_up(edit self) {
  accuracy = @steerer.accuracy(@now)
  @steerer.link_came_up()
  expect @steerer.accuracy(@now) == accuracy
  for edit events in @events { events.push(:link_up) }
}

fn Run.check_advice(self) {
  var steerer = copy @steerer
  advice = steerer.steer(@now, :recording)

  // Its times are by the clock as it would run at the advised speed.
  wait = i128(@next_poll_at() - @now) * (billion + advice.speed_ppb)
  expect advice.next_poll_at == @now + (wait + billion - 1) / billion
  expect advice.is_tracking == [0, 1, 2].any(
    source => steerer.standing(source) == :believed and is_in_reach(@events[source])
  )
}

test "the requests are the model's, whenever the link comes up, or if it never does" (seed: u64) {
  link_ups_in_100 = each(0, 2, 30)
  settings = Settings { ..default_settings(3), max_poll_ns: each(100, 1024) * second }
  var run = Run { settings, steerer: Steerer.new(settings, 0), events: List.filled(3, []) }
  var rng = random.new(seed), replies_in_100 = 100
  for _ in 0..150 {
    if rng.below(20) == 0 { replies_in_100 = 50 * rng.below(3) }
    if rng.below(100) < link_ups_in_100 { run.bring_link_up() }
    for source in 0..3 {
      if rng.below(100) < replies_in_100 { run.reply(source) }
    }

    if rng.below(200) == 0 {
      run.steerer.clock_was_disturbed(run.now)
      run.events = List.filled(3, [])
    }

    run.check_advice()
    run.now = max(run.now, run.next_poll_at() + [-1, 0, 0, 20 * second][rng.below(4)])
    run.ask()
  }
}
