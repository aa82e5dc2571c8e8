// How closely the clock is kept, by steps and slews, and through outages.
#include "harness.h"

// Lets the clock settle, and returns its worst error over the next two days.
static double settled_error_ms(void) {
  start();
  run_until(4);
  return run_until(52);
}

static void a_poor_link_keeps_the_clock_close(void) {
  EXPECT(settled_error_ms() < 80);
  EXPECT(record.steps == 1);
  EXPECT(llabs(advice.drift_ppb - 37000) < 3000);
  EXPECT(standing(3) == steerer_Standing_outvoted);
}

// No exchange can show this, so the clock is out by half of the difference.
static void a_link_that_is_always_lopsided_stays_within_the_uncertainty(void) {
  for (int source = 0; source < 3; source++) camp.sources[source] = (Source){.up_ms = 600, .down_ms = 0.01};
  settled_error_ms();
  EXPECT(llabs(clock_error() - 300 * MILLISECOND) < 30 * MILLISECOND);
  EXPECT(llabs(advice.drift_ppb - 37000) < 3000);
}

static void a_quick_source_is_favored_and_carries_on_through_an_outage(void) {
  camp.sources[3] = (Source){.up_ms = 0.2, .down_ms = 0.2, .queue_ms = 0.05, .is_in_camp = true};
  camp.outage = (Hours){10, 40};
  EXPECT(settled_error_ms() < 2);
}

static bool queues_pull_the_clock(void) {
  start();
  run_until_exactly(24);
  return run_until(48) > 15;
}

static void quick_exchanges_keep_the_clock_close_on_a_poor_link(void) {
  poor_camp(ENDLESS_SURVEY);
  EXPECT(failures_in(100, queues_pull_the_clock) <= 5);
}

static void a_survey_is_slewed_at_the_limit_and_stepped_when_it_ends(void) {
  settings.max_speed_ppb = 100000;
  camp.survey = (Hours){0, 10};
  start();
  run_until(9);
  EXPECT(record.steps == 0 && advice.speed_ppb == 100000);
  run_until(10.5);
  EXPECT(record.steps == 1 && run_until(12) < 80);
}

static void a_survey_that_never_ends_is_slewed_all_the_way(void) {
  camp.survey = ENDLESS_SURVEY;
  start();
  run_until(27);
  EXPECT(run_until(40) < 80 && record.steps == 0);
}

static void the_drift_carries_the_clock_through_a_week_long_outage(void) {
  camp.outage = (Hours){36, 204};
  start();
  run_until(39);

  // Left unadjusted, the clock would lose 22 seconds.
  for (int hour = 40; hour < 204; hour++) {
    int64_t before = advice.accuracy.value.uncertainty_ns;
    EXPECT(run_until(hour) < 1500);
    EXPECT(!advice.is_tracking && advice.accuracy.value.uncertainty_ns > before);
  }

  run_until(208);
  EXPECT(advice.is_tracking && run_until(210) < 80);
  EXPECT(standing(3) == steerer_Standing_outvoted);
}

// The uncertainty is wrong until the sources have been heard from, so that time isn't checked.
static void the_clock_recovers_from_being_set(int64_t by_ns) {
  start();
  run_until(6);
  step_clock(by_ns);
  while (camp_hours() < 10) keep_time(&steerer);
  EXPECT(run_until(18) < 80);
}

static void the_clock_recovers_from_being_set_forward_unannounced(void) {
  the_clock_recovers_from_being_set(30 * SECOND);
}

static void the_clock_recovers_from_being_set_back_unannounced(void) {
  the_clock_recovers_from_being_set(-30 * SECOND);
}

static void a_year_passes(void) {
  start();
  run_until(4);
  EXPECT(run_until(365 * 24) < 150 && record.steps == 1);
}

void run_steering_tests(void) {
  RUN_SEEDS(a_poor_link_keeps_the_clock_close, 50);
  RUN_SEEDS(a_link_that_is_always_lopsided_stays_within_the_uncertainty, 50);
  RUN_SEEDS(a_quick_source_is_favored_and_carries_on_through_an_outage, 50);
  RUN_SEEDS(a_survey_is_slewed_at_the_limit_and_stepped_when_it_ends, 50);
  RUN_SEEDS(a_survey_that_never_ends_is_slewed_all_the_way, 50);
  RUN_SEEDS(the_drift_carries_the_clock_through_a_week_long_outage, 50);
  RUN_SEEDS(the_clock_recovers_from_being_set_forward_unannounced, 50);
  RUN_SEEDS(the_clock_recovers_from_being_set_back_unannounced, 50);
  RUN(a_year_passes);
}

void run_steering_odds(void) {
  RUN(quick_exchanges_keep_the_clock_close_on_a_poor_link);
}
