// Makes calls in any order and with any numbers, as no working daemon or honest source would.

import /src/correction { Survey }
import /src/doubt { Doubt }
import /src/envelope
import /src/settings { Settings, default_settings }
import /steerer { Exchange, Steerer }

// These make it likely that a reply matches a request, and that sums reach the ends of an Int.
type Time = near(i32) | exactly(Int)

type Call =
  | ask(Time)
  | steer(Time, Survey)
  | disturb(Time)
  | link_up
  | reply(Time, Time, Time, Time)
  | stray(Exchange)
  | restart(Time, Time, Doubt)
  // A restart from a save that has a byte changed, and a checksum to match.
  | forge(u16, u8)

fn Time.from(self, base: Int) -> Int {
  match self {
    :near(by) => base.saturating_add(Int(by) * 1000)
    :exactly(time) => time
  }
}

test "no calls, however wild, cause a panic or break the limits" (calls: List<Call>) {
  limit = each(1, 100_000_000)
  settings = Settings {
    ..default_settings(each(1, 3)),
    max_speed_ppb: limit,
    max_drift_ppb: each(1, 100_000_000),
    min_poll_ns: 1,
    max_poll_ns: each(1, Int.max_value()),
  }

  var steerer = Steerer.new(settings, 0), now = 0, asked = List<(Int, Int)>()
  for call in calls {
    match call {
      :ask(time) => {
        now = time.from(now)
        while steerer.next_request(now) is some(source) { asked.push((source, now)) }
      }
      :steer(time, survey) => {
        now = time.from(now)
        advice = steerer.steer(now, survey)
        expect advice.speed_ppb.abs() <= limit and (advice.step_ns == 0 or survey is :idle)
        now += advice.step_ns
      }
      :disturb(time) => steerer.clock_was_disturbed(time.from(now))
      :link_up => steerer.link_came_up()
      :reply(there, held, back, error) => {
        (source, request_sent) = asked.pop() else continue
        exchange = Exchange {
          source,
          request_sent,
          request_received: there.from(request_sent),
          reply_sent: held.from(there.from(request_sent)),
          reply_received: back.from(now),
          source_error_ns: error.from(0),
        }

        if steerer.report(exchange) is :accepted {
          now = max(now, exchange.reply_received)
          expect steerer.report(exchange) == :unrequested
        }
      }
      :stray(exchange) => _ = steerer.report(exchange)
      :restart(saved, restored, doubt) => {
        stored = steerer.save(saved.from(now))
        now = restored.from(saved.from(now))
        if doubt.is_negative() {
          expect Steerer.restore(settings, stored, now, doubt) fails :negative_doubt
        } else {
          steerer = Steerer.restore(settings, stored, now, doubt).steerer
        }
      }
      :forge(at, byte) => {
        stored = steerer.save(now)
        var contents = copy (envelope.unwrap(stored) else panic("the save is sound"))
        contents[at % contents.size] = byte
        restored = Steerer.restore(
          settings,
          envelope.wrap(contents),
          now,
          :at_most(0, 0),
        ) catch :not_a_save {
          continue
        }

        steerer = restored.steerer
      }
    }
  }
}
