// How much say a believed source has when it's vague, new or wrong, and how much its old replies have.
#include "harness.h"

// Source 3 is in camp, and the link is down from hour 24.
static void run_for_a_day_with(Source in_camp) {
  steady_camp(4, ENDLESS_SURVEY);
  camp.sources[3] = in_camp;
  camp.outage = (Hours){24, INFINITY};
  start();
  run_until_exactly(24);
}

static void a_vague_source_does_not_pull_the_clock_in_an_outage(void) {
  run_for_a_day_with((Source){.up_ms = 1, .down_ms = 1, .gains_ppm = 14, .stated_error_ms = 5000, .is_in_camp = true});
  EXPECT(run_until(48) <= 20 && standing(3) == steerer_Standing_believed);
}

static void a_source_that_turns_vague_does_not_pull_the_clock_in_an_outage(void) {
  run_for_a_day_with((Source){.up_ms = 1, .down_ms = 1, .gains_ppm = 14, .gains_from_hour = 24, .is_in_camp = true});
  camp.sources[3].stated_error_ms = 5000;
  EXPECT(run_until(60) <= 20 && standing(3) == steerer_Standing_believed);
}

static void a_precise_source_is_followed_in_an_outage(void) {
  run_for_a_day_with(RECEIVER);
  EXPECT(run_until_exactly(30) <= 20);
  camp.slow_by_ppm = 42;
  EXPECT(run_until(48) <= 20);
}

static void run_until_two_fall_silent_at_hour_24(void) {
  start();
  run_until_exactly(24);
  camp.sources[0].silent_until_hour = camp.sources[1].silent_until_hour = INFINITY;
}

static void a_source_that_is_as_good_as_the_silent_ones_is_followed(void) {
  steady_camp(3, ENDLESS_SURVEY);
  run_until_two_fall_silent_at_hour_24();
  camp.slow_by_ppm = 42;
  EXPECT(run_until(48) <= 50);
}

static bool a_late_source_pulls_the_clock(void) {
  camp.sources[2].silent_until_hour = 25.5;
  run_until_two_fall_silent_at_hour_24();
  run_until_exactly(25.5);
  return run_until(30) > 40;
}

static void a_source_that_first_answers_in_an_outage_seldom_pulls_the_clock(void) {
  poor_camp(ENDLESS_SURVEY);
  EXPECT(failures_in(100, a_late_source_pulls_the_clock) <= 5);
}

static void replies_from_before_an_outage_do_not_steer_the_clock_away(void) {
  steady_camp(3, ENDLESS_SURVEY);
  camp.outage = (Hours){24, 96};
  start();
  run_until_exactly(96);
  camp.slow_by_ppm = 42;
  EXPECT(run_until(130) <= 50);
}

// From hour 24, the link is up for the first ten minutes of each day, and the daemon is told. The
// oscillator is 42 ppm slow from hour 168. Returns the clock's error half an hour after the call.
static double error_ms_after_the_call_at(double hour) {
  run_until_exactly(hour);
  if (hour == 168) camp.slow_by_ppm = 42;
  plan_a_connection(hour, 10 * MINUTE);
  record.knows_of_connection = false;
  run_until_exactly(hour + 0.5);
  return fabs(error_ms());
}

static void each_daily_connection_sets_the_clock_right_after_a_change_of_rate(void) {
  steady_camp(3, ENDLESS_SURVEY);
  start();
  for (int hour = 24; hour <= 504; hour += 24) EXPECT(error_ms_after_the_call_at(hour) <= 50);
}

static bool the_clock_is_out_a_week_after_a_change_of_rate(void) {
  start();
  for (int hour = 24; hour < 336; hour += 24) error_ms_after_the_call_at(hour);
  return error_ms_after_the_call_at(336) > 100;
}

static void daily_connections_of_a_poor_link_nearly_always_set_the_clock_right(void) {
  poor_camp(ENDLESS_SURVEY);
  EXPECT(failures_in(100, the_clock_is_out_a_week_after_a_change_of_rate) <= 5);
}

// Source 2's first reply after hour 24 is wrong by so much. Returns the clock's worst error until then.
static double run_until_a_wrong_reply(double wrong_by_ms) {
  start();
  run_until_exactly(24);
  double worst_ms = 0;
  camp.sources[2].wrong_by_ms = wrong_by_ms;
  for (int replies = record.replies_from[2]; record.replies_from[2] == replies;) {
    run_until_time_passes();
    worst_ms = fmax(worst_ms, fabs(error_ms()));
  }

  camp.sources[2].wrong_by_ms = 0;
  return worst_ms;
}

static void one_wrong_reply_does_not_overrule_the_right_sources(int row) {
  static const struct { int source_count; double wrong_by_ms; } rows[] = {
    {3, 550}, {3, -550}, {3, 700}, {7, 550}, {7, -550}, {7, 700},
  };

  steady_camp(rows[row].source_count, ENDLESS_SURVEY);
  EXPECT(run_until_a_wrong_reply(rows[row].wrong_by_ms) <= 30);
  EXPECT(run_until(48) <= 30);
}

static bool a_wrong_reply_pulls_the_clock(void) {
  run_until_a_wrong_reply(550);
  run_until_exactly(27);
  return run_until(48) > 50;
}

static void one_wrong_reply_seldom_pulls_the_clock_on_a_poor_link(void) {
  poor_camp(ENDLESS_SURVEY);
  EXPECT(failures_in(100, a_wrong_reply_pulls_the_clock) <= 5);
}

void run_say_tests(void) {
  RUN(a_vague_source_does_not_pull_the_clock_in_an_outage);
  RUN(a_source_that_turns_vague_does_not_pull_the_clock_in_an_outage);
  RUN(a_precise_source_is_followed_in_an_outage);
  RUN(a_source_that_is_as_good_as_the_silent_ones_is_followed);
  RUN(replies_from_before_an_outage_do_not_steer_the_clock_away);
  RUN(each_daily_connection_sets_the_clock_right_after_a_change_of_rate);
  RUN_CASES(one_wrong_reply_does_not_overrule_the_right_sources, 6);
}

void run_say_odds(void) {
  RUN(a_source_that_first_answers_in_an_outage_seldom_pulls_the_clock);
  RUN(daily_connections_of_a_poor_link_nearly_always_set_the_clock_right);
  RUN(one_wrong_reply_seldom_pulls_the_clock_on_a_poor_link);
}
