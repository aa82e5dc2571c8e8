// Limits that README.md and NOTES.md describe, and what a camp can do about them. If a change makes one
// of these fail by doing better, bring those pages up to date too.
#include "harness.h"

#define USUAL_DOUBT steerer_known_doubt(2 * SECOND, 50000)

static bool is_near(double value, double target, double tolerance) { return fabs(value - target) <= tolerance; }
static double uncertainty_s(void) { return (double)uncertainty_ns() / SECOND; }

static void expect_drift_until(double hour, int64_t drift_ppb) {
  pause_at(hour);
  while (is_before(hour)) {
    take_turn();
    EXPECT(is_near(advice.drift_ppb, drift_ppb, 100));
  }
}

static void a_speed_limit_below_the_drift_lets_the_clock_fall_behind(void) {
  steady_camp(3, ENDLESS_SURVEY);
  settings.max_speed_ppb = 20000;
  start();
  run_until_exactly(24);
  double before_ms = error_ms();
  pause_at(48);
  while (is_before(48)) {
    take_turn();
    EXPECT(advice.speed_ppb == 20000 && is_near(advice.drift_ppb, 37000, 100));
  }

  EXPECT(record.steps == 0 && is_near(before_ms - error_ms(), 1469, 5));
}

// From hour 73, the dead source's range is wide enough to make a majority with either of the others.
static void expect_only_the_dead_source_believed_until(double hour) {
  pause_at(hour);
  while (is_before(hour)) {
    take_turn();
    EXPECT(standing(0) == steerer_Standing_outvoted && standing(1) == steerer_Standing_outvoted);
    EXPECT(standing(2) == steerer_Standing_believed && advice.drift_ppb == 0 && !advice.is_tracking);
  }
}

static void a_dead_source_keeps_its_vote(void) {
  steady_camp(3, ENDLESS_SURVEY);
  start();
  run_until_exactly(MINUTE);
  camp.sources[2].silent_until_hour = INFINITY;
  run_until_exactly(72);
  camp.sources[0].wrong_by_ms = 2000;
  run_until_exactly(73);
  expect_only_the_dead_source_believed_until(96);
  double before_ms = error_ms();
  expect_only_the_dead_source_believed_until(120);
  EXPECT(is_near(before_ms - error_ms(), 3197, 5));
}

// The link is lost at hour 12, and the power is off from hour 16 to hour 24.
static void a_short_connection_after_a_restart_leaves_the_uncertainty_worse_than_none(int row) {
  static const struct { Hours connection; double uncertainty_s; } rows[] = {
    {{0, 0}, 5.5}, {{26, 26 + 10 * MINUTE}, 12.1}, {{26, 29}, 3.0},
  };

  steady_camp(3, ENDLESS_SURVEY);
  camp.outage = (Hours){12, INFINITY};
  camp.night = (Hours){16, 24};
  camp.connection = rows[row].connection;
  start();
  run_and_save_at(16);
  EXPECT(restart(USUAL_DOUBT) == KEPT_EVERYTHING);
  run_until_exactly(40);
  EXPECT(is_near(uncertainty_s(), rows[row].uncertainty_s, 0.1));
  EXPECT(is_near(advice.drift_ppb, 37000, 100) && is_near(error_ms(), 0, 1));
}

// The link is up for ten minutes from hour 48, and the first request to each source queues for 4 s.
static void run_until_the_slow_requests_are_sent(double slow_by_ppm_from_hour_24) {
  steady_camp(3, ENDLESS_SURVEY);
  plan_a_connection(48, 10 * MINUTE);
  start();
  run_until_exactly(24);
  camp.slow_by_ppm = slow_by_ppm_from_hour_24;
  while (!record.knows_of_connection) take_turn();

  for (int source = 0; source < 3; source++) camp.sources[source].up_ms += 4000;
  take_turn();
  for (int source = 0; source < 3; source++) camp.sources[source].up_ms -= 4000;
}

static void slow_first_replies_waste_a_short_connection(int row) {
  static const struct { double slow_by_ppm, ahead_ms; } rows[] = {{37, 62}, {42, 1076}};

  run_until_the_slow_requests_are_sent(rows[row].slow_by_ppm);
  run_until_exactly(48 + 1023 * MINUTE / 60);
  for (int source = 0; source < 3; source++) EXPECT(record.asked_at_hour[source] == 48);
  run_until_exactly(48 + 1025 * MINUTE / 60);
  for (int source = 0; source < 3; source++) EXPECT(record.asked_at_hour[source] > 48);

  run_until_exactly(72);
  EXPECT(is_near(error_ms(), rows[row].ahead_ms, 30));
}

static void saying_again_that_the_link_is_up_makes_up_for_slow_first_replies(void) {
  run_until_the_slow_requests_are_sent(42);
  run_until_exactly(48 + 2 * MINUTE);
  steerer_Steerer_link_came_up(&steerer);
  run_until_exactly(72);
  EXPECT(is_near(error_ms(), 0, 100));
}

// Source 3 is in camp, gains 14 ppm and states an error of 5 s. The others fall silent at 24:10.
static void run_for_a_day_beside_a_vague_source(void) {
  steady_camp(4, ENDLESS_SURVEY);
  camp.sources[3] = (Source){.up_ms = 1, .down_ms = 1, .gains_ppm = 14, .stated_error_ms = 5000, .is_in_camp = true};
  camp.outage = (Hours){24 + 10 * MINUTE, INFINITY};
  start();
  run_until_exactly(24);
}

static void a_vague_source_replaces_a_drift_that_was_kept_over_a_disturbance(void) {
  run_for_a_day_beside_a_vague_source();
  steerer_Steerer_clock_was_disturbed(&steerer, read_clock());
  expect_drift_until(28, 37000);
  run_until_exactly(30);
  expect_drift_until(48, 51000);
}

static void with_no_disturbance_a_vague_source_leaves_the_drift_alone(void) {
  run_for_a_day_beside_a_vague_source();
  expect_drift_until(48, 37000);
}

// The link is up for so long from 10:00 each day, and the power is off from 20:00 to 06:00.
static void run_for_a_week_of_nightly_restarts(double link_hours) {
  poor_camp(ENDLESS_SURVEY);
  camp.outage = (Hours){0, INFINITY};
  start();
  for (int midnight = 0; midnight < 7 * 24; midnight += 24) {
    camp.connection = (Hours){midnight + 10, midnight + 10 + link_hours};
    camp.night = (Hours){midnight + 20, midnight + 30};
    record.knows_of_connection = false;
    run_and_save_at(camp.night.from);
    EXPECT(restart(USUAL_DOUBT) == KEPT_EVERYTHING);
  }

  take_turn();
}

static void with_nightly_restarts_ten_minutes_a_day_never_give_a_drift(void) {
  run_for_a_week_of_nightly_restarts(10 * MINUTE);
  EXPECT(advice.drift_ppb == 0);
}

static void with_nightly_restarts_two_hours_a_day_give_the_drift(void) {
  run_for_a_week_of_nightly_restarts(2);
  EXPECT(is_near(advice.drift_ppb, 37000, 10000));
}

// Returns the uncertainty after a day's outage from hour 25.
static double uncertainty_s_after_an_outage(bool keeps_reconnecting) {
  poor_camp(ENDLESS_SURVEY);
  camp.outage = (Hours){25, INFINITY};
  start();
  for (int seconds = 0; seconds < 3600; seconds += 30) {
    run_until_exactly(24 + seconds * MINUTE / 60);
    if (keeps_reconnecting) steerer_Steerer_link_came_up(&steerer);
  }

  run_until_exactly(49);
  return uncertainty_s();
}

static void frequent_replies_push_out_the_old_samples(int row) {
  static const struct { bool keeps_reconnecting; int max_poll_s; double uncertainty_s; } rows[] = {
    {false, 1024, 1.9}, {true, 1024, 21}, {false, 16, 21},
  };

  settings.max_poll_ns = rows[row].max_poll_s * SECOND;
  EXPECT(is_near(uncertainty_s_after_an_outage(rows[row].keeps_reconnecting), rows[row].uncertainty_s, 0.5));
}

void run_limit_tests(void) {
  RUN(a_speed_limit_below_the_drift_lets_the_clock_fall_behind);
  RUN(a_dead_source_keeps_its_vote);
  RUN_CASES(a_short_connection_after_a_restart_leaves_the_uncertainty_worse_than_none, 3);
  RUN_CASES(slow_first_replies_waste_a_short_connection, 2);
  RUN(saying_again_that_the_link_is_up_makes_up_for_slow_first_replies);
  RUN(a_vague_source_replaces_a_drift_that_was_kept_over_a_disturbance);
  RUN(with_no_disturbance_a_vague_source_leaves_the_drift_alone);
  RUN(with_nightly_restarts_ten_minutes_a_day_never_give_a_drift);
  RUN(with_nightly_restarts_two_hours_a_day_give_the_drift);
  RUN_CASES(frequent_replies_push_out_the_old_samples, 3);
}
