// When the learned drift is kept, and when it's dropped.
#include "harness.h"

// Source 0 is a receiver in camp, and the link to the others is down for the second day.
static Source *camp_with_receiver(int far_count) {
  steady_camp(1 + far_count, ENDLESS_SURVEY);
  camp.sources[0] = RECEIVER;
  camp.outage = (Hours){24, 48};
  return &camp.sources[0];
}

static void run_until_the_receiver_is_outvoted(double near_hour) {
  while (standing(0) != steerer_Standing_outvoted && camp_hours() < near_hour + 0.5) run_until_time_passes();
  EXPECT(fabs(camp_hours() - near_hour) < 0.5);
}

static void expect_source_0_and_drift_until(double hour, steerer_Standing receiver, int64_t drift_ppb) {
  while (camp_hours() < hour) {
    run_until_time_passes();
    EXPECT(standing(0) == receiver);
    EXPECT(llabs(advice.drift_ppb - drift_ppb) <= 1000);
  }
}

static void the_receiver_stays_right_in_the_outage(bool is_answering) {
  camp_with_receiver(3)->is_in_camp = is_answering;
  start();
  run_until(1);
  expect_source_0_and_drift_until(48, steerer_Standing_believed, 37000);
  EXPECT(llabs(clock_error()) <= 5 * MILLISECOND);
}

static void a_good_receiver_keeps_the_drift_in_an_outage(void) { the_receiver_stays_right_in_the_outage(true); }
static void the_drift_is_kept_when_the_receiver_is_silent_too(void) { the_receiver_stays_right_in_the_outage(false); }

static void the_receiver_runs_off_in_the_outage(int far_count, double gains_ppm, double outvoted_near_hour) {
  Source *receiver = camp_with_receiver(far_count);
  receiver->gains_ppm = gains_ppm;
  receiver->gains_from_hour = 24;
  start();
  run_until_the_receiver_is_outvoted(outvoted_near_hour);
  expect_source_0_and_drift_until(48, steerer_Standing_outvoted, 37000);
  EXPECT(llabs(clock_error()) <= 600 * MILLISECOND);
}

static void a_fast_receiver_loses_its_rate_when_outvoted(void) { the_receiver_runs_off_in_the_outage(3, 50, 27); }
static void a_slow_receiver_loses_its_rate_when_outvoted(void) { the_receiver_runs_off_in_the_outage(3, -100, 25); }
static void two_silent_sources_are_enough_to_give_the_drift(void) { the_receiver_runs_off_in_the_outage(2, 50, 27); }

static void a_receiver_that_runs_off_and_then_dies_loses_its_rate(void) {
  Source *receiver = camp_with_receiver(3);
  receiver->gains_ppm = 50;
  receiver->gains_from_hour = 24;
  start();
  run_until(26);
  EXPECT(standing(0) == steerer_Standing_believed);

  receiver->is_in_camp = false;
  run_until_the_receiver_is_outvoted(27);
  expect_source_0_and_drift_until(48, steerer_Standing_outvoted, 37000);
  EXPECT(llabs(clock_error()) <= 600 * MILLISECOND);
}

// Rates aren't voted on, and the far sources' ranges widen as fast as this one moves.
static void a_receiver_that_dies_while_it_still_overlaps_keeps_its_rate(void) {
  Source *receiver = camp_with_receiver(3);
  receiver->gains_ppm = 20;
  receiver->gains_from_hour = 24;
  start();
  run_until(30);

  receiver->is_in_camp = false;
  expect_source_0_and_drift_until(48, steerer_Standing_believed, 57000);
  EXPECT(clock_error() > 1500 * MILLISECOND);
}

// The far sources answer just one more request. The receiver gains, and jumps after so many hours.
static void the_receiver_alone_gives_a_drift_and_jumps(double hours, int64_t drift_afterward_ppb) {
  double hour = camp_hours();
  camp.outage = (Hours){hour + 0.001, INFINITY};
  camp.sources[0].gains_ppm = 100;
  camp.sources[0].gains_from_hour = hour;
  run_until(hour + hours);
  EXPECT(llabs(advice.drift_ppb - 137000) <= 1000);

  camp.sources[0].wrong_by_ms = 60000;
  run_until_the_receiver_is_outvoted(hour + hours);
  expect_source_0_and_drift_until(hour + 3, steerer_Standing_outvoted, drift_afterward_ppb);
}

static void a_dropped_drift_with_no_other_goes_back_to_zero(void) {
  camp_with_receiver(3);
  start();
  the_receiver_alone_gives_a_drift_and_jumps(1, 0);
}

static void a_dropped_drift_with_no_other_goes_back_to_the_carried_one(void) {
  camp_with_receiver(3);
  start();
  run_until(24);
  steerer_Steerer_clock_was_disturbed(&steerer, read_clock());
  the_receiver_alone_gives_a_drift_and_jumps(1.1, 37000);  // Its replies have to be an hour apart.
}

static void expect_the_kept_drift_for_an_hour(void) {
  int64_t kept_ppb = advice.drift_ppb;
  double hour = camp_hours();
  camp.slow_by_ppm = 40;
  while (camp_hours() < hour + 1) {
    run_until_time_passes();
    EXPECT(advice.drift_ppb == kept_ppb);
  }

  run_until(hour + 1.5);
  expect_source_0_and_drift_until(hour + 24, steerer_Standing_believed, 40000);
}

static void a_drift_is_kept_for_an_hour_after_a_disturbance(void) {
  steady_camp(3, NO_SURVEY);
  start();
  run_until(24);
  steerer_Steerer_clock_was_disturbed(&steerer, read_clock());
  expect_the_kept_drift_for_an_hour();
}

static void a_restored_drift_is_kept_for_an_hour(steerer_Doubt doubt, Start kept) {
  steady_camp(3, NO_SURVEY);
  start();
  run_and_save_at(24);
  EXPECT(restart(doubt) == kept);
  expect_the_kept_drift_for_an_hour();
}

static void a_drift_is_kept_for_an_hour_after_a_restore_of_everything(void) {
  a_restored_drift_is_kept_for_an_hour(steerer_known_doubt(SECOND, 0), KEPT_EVERYTHING);
}

static void a_drift_is_kept_for_an_hour_after_a_restore_of_nothing_else(void) {
  a_restored_drift_is_kept_for_an_hour(UNKNOWN_DOUBT, KEPT_ONLY_DRIFT);
}

static void a_short_spell_of_a_poor_link_does_not_spoil_a_kept_drift(void) {
  start();
  run_until(36);
  int64_t kept_ppb = advice.drift_ppb;
  steerer_Steerer_clock_was_disturbed(&steerer, read_clock());
  camp.outage = (Hours){camp_hours() + 0.25, INFINITY};
  run_until(60);
  EXPECT(advice.drift_ppb == kept_ppb);
}

static void a_restored_drift_carries_the_clock_through_an_outage(void) {
  steady_camp(3, NO_SURVEY);
  camp.outage = (Hours){24, INFINITY};
  start();
  run_and_save_at(24);
  EXPECT(restart(UNKNOWN_DOUBT) == KEPT_ONLY_DRIFT);

  run_until_time_passes();
  EXPECT(llabs(advice.drift_ppb - 37000) <= 100 && !advice.accuracy.is_some);
  for (int source = 0; source < 3; source++) EXPECT(standing(source) == steerer_Standing_unconfirmed);
  EXPECT(run_until(48) <= 10);
}

void run_drift_tests(void) {
  RUN(a_good_receiver_keeps_the_drift_in_an_outage);
  RUN(the_drift_is_kept_when_the_receiver_is_silent_too);
  RUN(a_fast_receiver_loses_its_rate_when_outvoted);
  RUN(a_slow_receiver_loses_its_rate_when_outvoted);
  RUN(two_silent_sources_are_enough_to_give_the_drift);
  RUN(a_receiver_that_runs_off_and_then_dies_loses_its_rate);
  RUN(a_receiver_that_dies_while_it_still_overlaps_keeps_its_rate);
  RUN(a_dropped_drift_with_no_other_goes_back_to_zero);
  RUN(a_dropped_drift_with_no_other_goes_back_to_the_carried_one);
  RUN(a_drift_is_kept_for_an_hour_after_a_disturbance);
  RUN(a_drift_is_kept_for_an_hour_after_a_restore_of_everything);
  RUN(a_drift_is_kept_for_an_hour_after_a_restore_of_nothing_else);
  RUN_SEEDS(a_short_spell_of_a_poor_link_does_not_spoil_a_kept_drift, 50);
  RUN(a_restored_drift_carries_the_clock_through_an_outage);
}
