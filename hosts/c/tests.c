// Runs the C daemon through simulated camps, and compares its clock with the true time.
#include <math.h>
#include <stdio.h>
#include <stdlib.h>
#include <string.h>
#include <time.h>

#include "camp.h"

static const char *test_name;
static int case_number;
static Camp camp;
static steerer_Settings settings;
static steerer_Steerer steerer;
static steerer_Advice advice;

#define EXPECT(condition) ((condition) ? (void)0 : fail(__LINE__, #condition))

#define UNKNOWN_DOUBT ((steerer_Doubt){.kind = steerer_Doubt_unknown})

static void fail(int line, const char *condition) {
  printf("FAILED at tests.c:%d, in case %d of %s, with seed %d, at hour %.3f: %s\n", line, case_number, test_name,
         (int)camp.seed, camp_hours(), condition);
  exit(1);
}

#define MINUTE (1.0 / 60)
#define NO_SURVEY ((Hours){0, 0})
#define ENDLESS_SURVEY ((Hours){0, INFINITY})
#define RECEIVER ((Source){.up_ms = 1, .down_ms = 1, .is_in_camp = true})

// The clock starts right, and the oscillator is a steady 37 ppm slow. The sources are right, and take
// just 300 ms each way.
static void steady_camp(int source_count, Hours survey) {
  camp = (Camp){.source_count = source_count, .slow_by_ppm = 37, .survey = survey};
  for (int source = 0; source < source_count; source++) camp.sources[source] = (Source){.up_ms = 300, .down_ms = 300};
}

// The same with three sources, but each trip also queues, and one exchange in five is lost.
static void poor_camp(Hours survey) {
  steady_camp(3, survey);
  camp.loss = 0.2;
  for (int source = 0; source < 3; source++) camp.sources[source].queue_ms = 30;
}

static int trial, trial_count;

// Tries the camp as it stands so many times, each with its own seed, and counts those that go wrong.
static int failures_in(int trials, bool (*goes_wrong)(void)) {
  Camp planned = camp;
  int failures = 0;
  for (trial = 1, trial_count = trials; trial <= trials; trial++) {
    if (trial > 1) steerer_drop_Steerer(&steerer);
    camp = planned;
    camp.seed = trial;
    failures += goes_wrong();
  }

  return failures;
}

// Returns an hour that moves evenly through these, from the first of the trials to the last.
static double spread_over(Hours hours) { return hours.from + (hours.to - hours.from) * trial / trial_count; }

static void start(void) {
  open_camp(&camp);
  settings.source_count = camp.source_count;
  EXPECT(start_daemon(&steerer, &settings, UNKNOWN_DOUBT) == STARTED_AFRESH);
}

// Has the daemon go once round its loop, which may take no time, and checks the rules.
static void take_turn(void) {
  advice = keep_time(&steerer);
  EXPECT(record.steps_in_survey == 0);
  EXPECT(record.top_speed_ppb <= settings.max_speed_ppb);

  steerer_AccuracyOrNone accuracy = steerer_Steerer_accuracy(&steerer, read_clock());
  EXPECT(!accuracy.is_some || llabs(clock_error()) <= accuracy.value.uncertainty_ns);
}

static double error_ms(void) { return (double)clock_error() / MILLISECOND; }

// Takes turns until one ends at or after the hour. Returns the clock's worst error in milliseconds.
static double run_until(double hour) {
  double worst_ms = 0;
  while (is_before(hour)) {
    take_turn();
    worst_ms = fmax(worst_ms, fabs(error_ms()));
  }

  return worst_ms;
}

// The same, but the last turn ends at just that hour.
static double run_until_exactly(double hour) {
  pause_at(hour);
  return run_until(hour);
}

// Takes turns until one takes any time.
static void run_until_time_passes(void) {
  for (double hour = camp_hours(); camp_hours() == hour;) take_turn();
}

static steerer_Standing standing(int source) { return steerer_Steerer_standing(&steerer, source).value; }

// Lets the clock settle, and returns its worst error over the next two days.
static double settled_error_ms(void) {
  start();
  run_until(4);
  return run_until(52);
}

static void a_poor_link_keeps_the_clock_close(void) {
  EXPECT(settled_error_ms() < 80);
  EXPECT(record.steps == 1);
  EXPECT(llabs(advice.drift_ppb - 37000) < 3000);
  EXPECT(standing(3) == steerer_Standing_outvoted);
}

// No exchange can show this, so the clock is out by half of the difference.
static void a_link_that_is_always_lopsided_stays_within_the_uncertainty(void) {
  for (int source = 0; source < 3; source++) camp.sources[source] = (Source){.up_ms = 600, .down_ms = 0.01};
  settled_error_ms();
  EXPECT(llabs(clock_error() - 300 * MILLISECOND) < 30 * MILLISECOND);
  EXPECT(llabs(advice.drift_ppb - 37000) < 3000);
}

static void a_quick_source_is_favored_and_carries_on_through_an_outage(void) {
  camp.sources[3] = (Source){.up_ms = 0.2, .down_ms = 0.2, .queue_ms = 0.05, .is_in_camp = true};
  camp.outage = (Hours){10, 40};
  EXPECT(settled_error_ms() < 2);
}

static void a_survey_is_slewed_at_the_limit_and_stepped_when_it_ends(void) {
  settings.max_speed_ppb = 100000;
  camp.survey = (Hours){0, 10};
  start();
  run_until(9);
  EXPECT(record.steps == 0 && advice.speed_ppb == 100000);
  run_until(10.5);
  EXPECT(record.steps == 1 && run_until(12) < 80);
}

static void a_survey_that_never_ends_is_slewed_all_the_way(void) {
  camp.survey = ENDLESS_SURVEY;
  start();
  run_until(27);
  EXPECT(run_until(40) < 80 && record.steps == 0);
}

static void the_drift_carries_the_clock_through_a_week_long_outage(void) {
  camp.outage = (Hours){36, 204};
  start();
  run_until(39);

  // Left unadjusted, the clock would lose 22 seconds.
  for (int hour = 40; hour < 204; hour++) {
    int64_t before = advice.accuracy.value.uncertainty_ns;
    EXPECT(run_until(hour) < 1500);
    EXPECT(!advice.is_tracking && advice.accuracy.value.uncertainty_ns > before);
  }

  run_until(208);
  EXPECT(advice.is_tracking && run_until(210) < 80);
  EXPECT(standing(3) == steerer_Standing_outvoted);
}

static void a_bad_source_in_camp_never_steers_even_when_it_is_the_only_one_left(void) {
  camp.sources[3].is_in_camp = true;
  camp.outage = (Hours){36, 132};
  start();
  run_until(4);
  EXPECT(run_until(140) < 900);
  EXPECT(standing(3) == steerer_Standing_outvoted);
}

static void a_source_that_goes_bad_is_dropped_until_it_mends(void) {
  camp.sources[3].wrong_by_ms = 0;
  start();
  run_until(6);
  camp.sources[0].wrong_by_ms = -3600000;
  EXPECT(run_until(12) < 80 && standing(0) == steerer_Standing_outvoted);
  camp.sources[0].wrong_by_ms = 0;
  EXPECT(run_until(18) < 80 && standing(0) == steerer_Standing_believed);
  EXPECT(record.steps == 1);
}

static void sources_that_all_disagree_leave_the_clock_alone(void) {
  for (int source = 0; source < 4; source++) camp.sources[source].wrong_by_ms = 60000 * source;
  start();
  run_until(24);
  EXPECT(record.steps == 0 && record.top_speed_ppb == 0 && !advice.accuracy.is_some);
}

// The uncertainty is wrong until the sources have been heard from, so that time isn't checked.
static void the_clock_recovers_from_being_set(int64_t by_ns) {
  start();
  run_until(6);
  step_clock(by_ns);
  while (camp_hours() < 10) keep_time(&steerer);
  EXPECT(run_until(18) < 80);
}

static void the_clock_recovers_from_being_set_forward_unannounced(void) { the_clock_recovers_from_being_set(30 * SECOND); }
static void the_clock_recovers_from_being_set_back_unannounced(void) { the_clock_recovers_from_being_set(-30 * SECOND); }

// Source 0 is a receiver in camp, and the link to the others is down for the second day.
static Source *camp_with_receiver(int far_count) {
  steady_camp(1 + far_count, ENDLESS_SURVEY);
  camp.sources[0] = RECEIVER;
  camp.outage = (Hours){24, 48};
  return &camp.sources[0];
}

static void run_until_the_receiver_is_outvoted(double near_hour) {
  while (standing(0) != steerer_Standing_outvoted && camp_hours() < near_hour + 0.5) run_until_time_passes();
  EXPECT(fabs(camp_hours() - near_hour) < 0.5);
}

static void expect_until(double hour, steerer_Standing receiver, int64_t drift_ppb) {
  while (camp_hours() < hour) {
    run_until_time_passes();
    EXPECT(standing(0) == receiver);
    EXPECT(llabs(advice.drift_ppb - drift_ppb) <= 1000);
  }
}

static void the_receiver_runs_off_in_the_outage(int far_count, double gains_ppm, double outvoted_near_hour) {
  Source *receiver = camp_with_receiver(far_count);
  receiver->gains_ppm = gains_ppm;
  receiver->gains_from_hour = 24;
  start();
  run_until_the_receiver_is_outvoted(outvoted_near_hour);
  expect_until(48, steerer_Standing_outvoted, 37000);
  EXPECT(llabs(clock_error()) <= 600 * MILLISECOND);
}

static void a_fast_receiver_loses_its_rate_when_outvoted(void) { the_receiver_runs_off_in_the_outage(3, 50, 27); }
static void a_slow_receiver_loses_its_rate_when_outvoted(void) { the_receiver_runs_off_in_the_outage(3, -100, 25); }
static void two_silent_sources_are_enough_to_give_the_drift(void) { the_receiver_runs_off_in_the_outage(2, 50, 27); }

static void a_receiver_that_runs_off_and_then_dies_loses_its_rate(void) {
  Source *receiver = camp_with_receiver(3);
  receiver->gains_ppm = 50;
  receiver->gains_from_hour = 24;
  start();
  run_until(26);
  EXPECT(standing(0) == steerer_Standing_believed);

  receiver->is_in_camp = false;
  run_until_the_receiver_is_outvoted(27);
  expect_until(48, steerer_Standing_outvoted, 37000);
  EXPECT(llabs(clock_error()) <= 600 * MILLISECOND);
}

// Rates aren't voted on, and the far sources' ranges widen as fast as this one moves.
static void a_receiver_that_dies_while_it_still_overlaps_keeps_its_rate(void) {
  Source *receiver = camp_with_receiver(3);
  receiver->gains_ppm = 20;
  receiver->gains_from_hour = 24;
  start();
  run_until(30);

  receiver->is_in_camp = false;
  expect_until(48, steerer_Standing_believed, 57000);
  EXPECT(clock_error() > 1500 * MILLISECOND);
}

static void the_receiver_stays_right_in_the_outage(bool is_answering) {
  camp_with_receiver(3)->is_in_camp = is_answering;
  start();
  run_until(1);
  expect_until(48, steerer_Standing_believed, 37000);
  EXPECT(llabs(clock_error()) <= 5 * MILLISECOND);
}

static void a_good_receiver_keeps_the_drift_in_an_outage(void) { the_receiver_stays_right_in_the_outage(true); }
static void the_drift_is_kept_when_the_receiver_is_silent_too(void) { the_receiver_stays_right_in_the_outage(false); }

// The far sources answer just one more request. The receiver gains, and jumps after so many hours.
static void the_receiver_alone_gives_a_drift_and_jumps(double hours, int64_t drift_afterward_ppb) {
  double hour = camp_hours();
  camp.outage = (Hours){hour + 0.001, INFINITY};
  camp.sources[0].gains_ppm = 100;
  camp.sources[0].gains_from_hour = hour;
  run_until(hour + hours);
  EXPECT(llabs(advice.drift_ppb - 137000) <= 1000);

  camp.sources[0].wrong_by_ms = 60000;
  run_until_the_receiver_is_outvoted(hour + hours);
  expect_until(hour + 3, steerer_Standing_outvoted, drift_afterward_ppb);
}

static void with_no_other_drift_it_goes_back_to_zero(void) {
  camp_with_receiver(3);
  start();
  the_receiver_alone_gives_a_drift_and_jumps(1, 0);
}

static void with_no_other_drift_it_goes_back_to_the_one_carried_over_a_disturbance(void) {
  camp_with_receiver(3);
  start();
  run_until(24);
  steerer_Steerer_clock_was_disturbed(&steerer, read_clock());
  the_receiver_alone_gives_a_drift_and_jumps(1.1, 37000);  // Its replies have to be an hour apart.
}

// The right sources' delays are lopsided opposite ways, so the bad one can overlap each of them alone.
static void a_bad_source_that_changes_sides_before_an_outage_does_not_cost_the_drift(void) {
  steady_camp(3, ENDLESS_SURVEY);
  camp.outage = (Hours){27, 51};
  camp.sources[0] = (Source){.up_ms = 900, .down_ms = 100};
  camp.sources[1] = (Source){.up_ms = 100, .down_ms = 900};
  camp.sources[2] = (Source){.up_ms = 1, .down_ms = 1, .wrong_by_ms = 700, .silent_until_hour = 24};
  start();
  run_until(25);
  camp.sources[2].wrong_by_ms = -700;
  run_until(27);
  while (camp_hours() < 51) {
    // Source 0 isn't barred, so it's believed again once its range has widened to overlap source 2's.
    if (camp_hours() < 31) EXPECT(standing(0) == steerer_Standing_outvoted);
    if (camp_hours() > 32) EXPECT(standing(0) == steerer_Standing_believed);
    EXPECT(standing(1) == steerer_Standing_believed && standing(2) == steerer_Standing_outvoted);
    EXPECT(llabs(advice.drift_ppb - 37000) <= 1000);
    run_until_time_passes();
  }

  EXPECT(llabs(clock_error() + 400 * MILLISECOND) <= 20 * MILLISECOND);
}

static bool a_day_long_outage_costs_the_drift(void) {
  double from_hour = spread_over((Hours){12, 36});
  camp.outage = (Hours){from_hour, from_hour + 24};
  start();
  run_until(camp.outage.to);
  return advice.drift_ppb == 0 || llabs(clock_error()) > SECOND;
}

// The bad source is about a round trip out, so it overlaps now one of the right ones and now the other.
static void one_bad_satellite_source_in_three_seldom_costs_the_drift(int bad_source) {
  poor_camp(NO_SURVEY);
  for (int source = 0; source < 3; source++) {
    camp.sources[source].up_ms = 450 + 15 * source;
    camp.sources[source].down_ms = 440 + 15 * source;
  }

  camp.sources[bad_source].wrong_by_ms = 1000;
  EXPECT(failures_in(300, a_day_long_outage_costs_the_drift) < 3);
}

static void the_kept_drift_waits_an_hour_for_the_new_one(void) {
  int64_t kept_ppb = advice.drift_ppb;
  double hour = camp_hours();
  camp.slow_by_ppm = 40;
  while (camp_hours() < hour + 1) {
    run_until_time_passes();
    EXPECT(advice.drift_ppb == kept_ppb);
  }

  run_until(hour + 1.5);
  expect_until(hour + 24, steerer_Standing_believed, 40000);
}

static void a_drift_is_kept_for_an_hour_after_a_disturbance(void) {
  steady_camp(3, NO_SURVEY);
  start();
  run_until(24);
  steerer_Steerer_clock_was_disturbed(&steerer, read_clock());
  the_kept_drift_waits_an_hour_for_the_new_one();
}

static void a_short_spell_of_a_poor_link_does_not_spoil_a_kept_drift(void) {
  start();
  run_until(36);
  int64_t kept_ppb = advice.drift_ppb;
  steerer_Steerer_clock_was_disturbed(&steerer, read_clock());
  camp.outage = (Hours){camp_hours() + 0.25, INFINITY};
  run_until(60);
  EXPECT(advice.drift_ppb == kept_ppb);
}

static Start restart(steerer_Doubt doubt) {
  steerer_drop_Steerer(&steerer);
  pass_the_night();
  return start_daemon(&steerer, &settings, doubt);
}

static void the_daemon_saves_every_ten_minutes_and_after_each_step(void) {
  camp.outage = (Hours){10, 20};
  start();
  while (camp_hours() < 24) {
    int saves = record.saves;
    run_until_time_passes();
    EXPECT(advice.step_ns == 0 || record.saves == saves + 1);
    EXPECT((camp_hours() - record.saved_at_hour) * 3600 < 601);
  }

  EXPECT(record.steps == 1 && record.saves <= 24 * 6 + 2);
}

// The save is up to ten minutes old, and the doubt allows for a slew at the limit since then.
static bool a_power_cut_each_night_leaves_the_clock_out(void) {
  double cut_at = spread_over((Hours){0, 5});
  start();
  for (int day = 0; day < 5; day++) {
    camp.night = (Hours){24 * day + cut_at, 24 * day + 13};
    camp.night_gain_ms = day % 2 ? 500 : -500;
    run_until(camp.night.from);
    EXPECT(restart(steerer_known_doubt(SECOND, 20000)) == KEPT_EVERYTHING);
    EXPECT(standing(3) == steerer_Standing_outvoted);
  }

  run_until(24 * 5);
  return run_until(24 * 5 + 4) >= 80;
}

static void the_daemon_carries_on_after_a_power_cut_each_night(void) {
  EXPECT(failures_in(50, a_power_cut_each_night_leaves_the_clock_out) == 0);
}

static void the_daemon_starts_afresh_if_the_save_is_refused(void) {
  start();
  run_until(6);
  steerer_Bytes save = load_save();
  store_save((steerer_Bytes){save.data, save.size - 1});
  EXPECT(restart(UNKNOWN_DOUBT) == STARTED_AFRESH);
  run_until_time_passes();
  EXPECT(advice.drift_ppb == 0 && restart(UNKNOWN_DOUBT) == KEPT_ONLY_DRIFT);
}

static int64_t uncertainty_ns(void) {
  steerer_AccuracyOrNone accuracy = steerer_Steerer_accuracy(&steerer, read_clock());
  EXPECT(accuracy.is_some);
  return accuracy.value.uncertainty_ns;
}

static void run_and_save_at(double hour) {
  run_until_exactly(hour);
  save_steerer(&steerer);
}

static void a_restored_drift_carries_the_clock_through_an_outage(void) {
  steady_camp(3, NO_SURVEY);
  camp.outage = (Hours){24, INFINITY};
  start();
  run_and_save_at(24);
  EXPECT(restart(UNKNOWN_DOUBT) == KEPT_ONLY_DRIFT);

  run_until_time_passes();
  EXPECT(llabs(advice.drift_ppb - 37000) <= 100 && !advice.accuracy.is_some);
  for (int source = 0; source < 3; source++) EXPECT(standing(source) == steerer_Standing_unconfirmed);
  EXPECT(run_until(48) <= 10);
}

static void a_restored_drift_is_kept_for_an_hour(steerer_Doubt doubt, Start kept) {
  steady_camp(3, NO_SURVEY);
  start();
  run_and_save_at(24);
  EXPECT(restart(doubt) == kept);
  the_kept_drift_waits_an_hour_for_the_new_one();
}

static void a_drift_is_kept_for_an_hour_with_everything_else(void) {
  a_restored_drift_is_kept_for_an_hour(steerer_known_doubt(SECOND, 0), KEPT_EVERYTHING);
}

static void a_drift_is_kept_for_an_hour_by_itself(void) {
  a_restored_drift_is_kept_for_an_hour(UNKNOWN_DOUBT, KEPT_ONLY_DRIFT);
}

// Source 3 is a receiver in camp. The link goes down and the power goes off at hour 24, and the clock
// comes up 800 ms further ahead at hour 32.
static Source *camp_with_a_night_off(void) {
  steady_camp(4, NO_SURVEY);
  camp.sources[3] = RECEIVER;
  camp.outage = (Hours){24, INFINITY};
  camp.night = (Hours){24, 32};
  camp.night_gain_ms = 800;
  return &camp.sources[3];
}

static void restart_in_the_morning(void) {
  run_and_save_at(camp.night.from);
  int64_t saved_ns = uncertainty_ns();
  EXPECT(restart(steerer_known_doubt(SECOND, 20000)) == KEPT_EVERYTHING);
  EXPECT(llabs(uncertainty_ns() - saved_ns - 1576 * MILLISECOND) < MILLISECOND / 2);
}

static void a_good_receiver_steers_alone_after_a_night_off(void) {
  camp_with_a_night_off();
  start();
  restart_in_the_morning();
  for (int source = 0; source < 4; source++) EXPECT(standing(source) == steerer_Standing_believed);

  int requests = record.requests;
  run_until_time_passes();
  EXPECT(record.requests == requests + 4 && !advice.is_tracking);
  run_until_time_passes();
  EXPECT(advice.is_tracking);

  run_until(33);
  EXPECT(run_until(56) <= 5 && record.steps == 0);
}

static void with_no_save_nobody_is_believed_and_the_clock_loses_its_drift(void) {
  camp_with_a_night_off();
  start();
  run_until(24);
  store_save((steerer_Bytes){load_save().data, 0});
  EXPECT(restart(steerer_known_doubt(SECOND, 20000)) == STARTED_AFRESH);

  run_until(56);
  for (int source = 0; source < 4; source++) EXPECT(standing(source) == steerer_Standing_unconfirmed);
  EXPECT(llabs(clock_error() - (800 - 3200) * MILLISECOND) <= 50 * MILLISECOND);
}

static void a_barred_receiver_stays_outvoted_after_a_night_off(void) {
  camp_with_a_night_off()->wrong_by_ms = 2000;
  start();
  restart_in_the_morning();
  while (camp_hours() < 56) {
    run_until_time_passes();
    EXPECT(standing(3) == steerer_Standing_outvoted);
    EXPECT(llabs(clock_error() - 800 * MILLISECOND) <= 20 * MILLISECOND);
  }
}

static void a_receiver_that_is_outvoted_after_a_night_off_loses_its_rate(void) {
  Source *receiver = camp_with_a_night_off();
  receiver->gains_ppm = 20;
  receiver->gains_from_hour = 21;
  camp.outage.from = 20;
  start();
  restart_in_the_morning();
  EXPECT(standing(3) == steerer_Standing_believed);

  receiver->wrong_by_ms = 60000;
  run_until_time_passes();
  EXPECT(llabs(advice.drift_ppb - 57000) <= 1000);

  while (camp_hours() < 56) {
    EXPECT(standing(3) == steerer_Standing_outvoted);
    run_until_time_passes();
    EXPECT(llabs(advice.drift_ppb - 37000) <= 1000);
  }
}

static void a_false_doubt_gets_a_good_receiver_outvoted_until_the_link_is_back(void) {
  camp_with_a_night_off();
  camp.outage.to = 36;
  start();
  run_and_save_at(camp.night.from);
  EXPECT(restart(steerer_known_doubt(0, 0)) == KEPT_EVERYTHING);

  while (camp_hours() < 36) keep_time(&steerer);
  EXPECT(standing(3) == steerer_Standing_outvoted && clock_error() > uncertainty_ns());
  while (camp_hours() < 38) keep_time(&steerer);
  EXPECT(standing(3) == steerer_Standing_believed && run_until(40) <= 5);
}

// Restores the stored save in place of the steerer, and takes its first advice.
static steerer_Kept restore_with(steerer_Settings changed, int64_t now, int64_t doubt_ns) {
  steerer_Doubt doubt = steerer_known_doubt(doubt_ns, 0);
  steerer_RestoredOrRefusal restored = steerer_Steerer_restore(&changed, load_save(), now, &doubt);
  EXPECT(restored.kind == steerer_RestoredOrRefusal_ok);
  steerer_drop_Steerer(&steerer);
  steerer = restored.ok.steerer;
  advice = steerer_Steerer_steer(&steerer, now, steerer_Survey_idle);
  return restored.ok.kept;
}

static steerer_Refusal refusal_of(steerer_Settings changed, steerer_Bytes save, int64_t doubt_ns) {
  steerer_Doubt doubt = steerer_known_doubt(doubt_ns, 0);
  steerer_RestoredOrRefusal restored = steerer_Steerer_restore(&changed, save, read_clock(), &doubt);
  EXPECT(restored.kind == steerer_RestoredOrRefusal_failed);
  return restored.failed;
}

static void one_change_decides_what_a_restore_keeps(void) {
  camp_with_a_night_off();
  start();
  run_and_save_at(camp.night.from);
  int64_t now = read_clock(), day = 86400 * SECOND, drift_ppb = advice.drift_ppb;
  steerer_Settings wandering = settings, less_drift = settings, slow = settings, still = settings;
  wandering.wander_ppb = 20000;
  less_drift.max_drift_ppb = 30000;
  slow.max_speed_ppb = 20000;
  still.max_speed_ppb = 0;

  steerer_Kept only_drift = steerer_Kept_only_drift, everything = steerer_Kept_everything;
  EXPECT(restore_with(settings, 946684800 * SECOND, SECOND) == only_drift && advice.drift_ppb == drift_ppb);
  EXPECT(restore_with(steerer_default_settings(5), now, SECOND) == only_drift && advice.drift_ppb == drift_ppb);
  EXPECT(restore_with(wandering, now, SECOND) == only_drift && advice.drift_ppb == drift_ppb);
  EXPECT(restore_with(settings, now, day + 1) == only_drift && advice.drift_ppb == drift_ppb);
  EXPECT(restore_with(less_drift, now, SECOND) == only_drift && advice.drift_ppb == 0);
  EXPECT(restore_with(settings, now, day) == everything);
  EXPECT(restore_with(slow, now, SECOND) == everything && advice.speed_ppb == 20000);

  EXPECT(refusal_of(settings, load_save(), -1).kind == steerer_Refusal_negative_doubt);
  steerer_Refusal refusal = refusal_of(still, load_save(), SECOND);
  EXPECT(refusal.kind == steerer_Refusal_bad_setting && refusal.bad_setting == steerer_BadSetting_max_speed);
}

static bool is_not_a_save(const uint8_t *bytes, size_t size) {
  return refusal_of(settings, (steerer_Bytes){bytes, size}, SECOND).kind == steerer_Refusal_not_a_save;
}

static void a_damaged_save_is_refused(void) {
  camp_with_a_night_off();
  start();
  run_and_save_at(camp.night.from);
  size_t size = load_save().size;
  uint8_t *bytes = malloc(size + 1);
  memcpy(bytes, load_save().data, size);

  EXPECT(is_not_a_save(NULL, 0));
  for (size_t shorter = 0; shorter < size; shorter++) EXPECT(is_not_a_save(bytes, shorter));
  for (int added = 0; added < 256; added++) {
    bytes[size] = added;
    EXPECT(is_not_a_save(bytes, size + 1));
  }

  for (size_t at = 0; at < size; at++) {
    uint8_t right = bytes[at];
    while (++bytes[at] != right) EXPECT(is_not_a_save(bytes, size));
  }

  free(bytes);
}

static void the_largest_save_is_made_and_restored_in_under_a_second(void) {
  camp.source_count = steerer_max_sources;
  start();
  int64_t now = read_clock();
  for (int round = 0; round < 100; round++) {
    now += 1100 * SECOND;
    for (int source = 0; source < steerer_max_sources; source++) {
      EXPECT(steerer_Steerer_next_request(&steerer, now).value == source);
    }

    int64_t said = now + 300 * MILLISECOND;
    steerer_Exchange reply = {.request_sent = now, .request_received = said, .reply_sent = said};
    reply.reply_received = now += 600 * MILLISECOND;
    for (; reply.source < steerer_max_sources; reply.source++) {
      EXPECT(steerer_Steerer_report(&steerer, &reply) == steerer_Receipt_accepted);
    }
  }

  clock_t before = clock();
  steerer_U8List save = steerer_Steerer_save(&steerer, now);
  store_save((steerer_Bytes){save.data, save.size});
  EXPECT(restore_with(settings, now, SECOND) == steerer_Kept_everything);
  EXPECT(clock() - before < CLOCKS_PER_SEC);
  steerer_drop_U8List(&save);
}

// The link is down from hour 24, and the terminal connects for so long at `hour`.
static void plan_a_connection(double hour, double hours) {
  camp.outage = (Hours){24, INFINITY};
  camp.connection = (Hours){hour, hour + hours};
}

static void run_until_the_daemon_is_told(void) {
  while (!record.knows_of_connection) take_turn();
  EXPECT(camp_hours() == camp.connection.from);
  for (int source = 0; source < camp.source_count; source++) {
    EXPECT((camp_hours() - record.asked_at_hour[source]) * 3600 > 16);
  }
}

// Expects the source's next requests at just these seconds from the start of the connection.
#define EXPECT_REQUESTS(source, ...) \
  expect_requests(source, (int[]){__VA_ARGS__}, sizeof (int[]){__VA_ARGS__} / sizeof(int))

static void expect_requests(int source, const int *seconds, int count) {
  for (int request = 0; request < count; request++) {
    double last = record.asked_at_hour[source];
    while (record.asked_at_hour[source] == last) take_turn();
    EXPECT(lround((record.asked_at_hour[source] - camp.connection.from) * 3600) == seconds[request]);
  }
}

static void run_with_a_colder_second_day(void) {
  start();
  run_until_exactly(24);
  camp.slow_by_ppm = 42;
}

static void ten_minutes_of_the_link_set_the_clock_right(int source) {
  steady_camp(3, ENDLESS_SURVEY);
  plan_a_connection(48, 10 * MINUTE);
  run_with_a_colder_second_day();
  run_until_exactly(48);
  steerer_Accuracy before = steerer_Steerer_accuracy(&steerer, read_clock()).value;
  EXPECT(llabs(clock_error() + 430 * MILLISECOND) < 10 * MILLISECOND);
  EXPECT(llabs(before.uncertainty_ns - 2 * SECOND) < 200 * MILLISECOND);

  run_until_the_daemon_is_told();
  steerer_Accuracy after = steerer_Steerer_accuracy(&steerer, read_clock()).value;
  EXPECT(after.offset_ns == before.offset_ns && after.uncertainty_ns == before.uncertainty_ns);

  EXPECT_REQUESTS(source, 0, 1024);
  run_until_exactly(48.5);
  EXPECT(llabs(clock_error()) <= 50 * MILLISECOND && uncertainty_ns() < 400 * MILLISECOND);
}

static void sources_that_stay_silent_are_asked_less_and_less_often(int source) {
  steady_camp(3, NO_SURVEY);
  plan_a_connection(48, 0);
  start();
  run_until_the_daemon_is_told();
  EXPECT_REQUESTS(source, 0, 16, 32, 64, 96, 160, 224, 352, 480, 736, 992, 1504, 2016, 3040, 4064);
}

static void only_a_source_whose_requests_are_lost_is_asked_again_soon(int source) {
  steady_camp(3, NO_SURVEY);
  plan_a_connection(48, INFINITY);
  start();
  run_until_the_daemon_is_told();
  camp.sources[1].silent_until_hour = 48 + 0.4 * MINUTE;
  if (source == 1) EXPECT_REQUESTS(source, 0, 16, 32, 1056);
  else EXPECT_REQUESTS(source, 0, 1024);
}

// The link never fails, and the daemon is told at hour 24 that it's up. Source 3 is 2 s ahead.
static void camp_with_a_bad_source_and_a_connection(void) {
  steady_camp(4, NO_SURVEY);
  camp.sources[3].wrong_by_ms = 2000;
  camp.connection = (Hours){24, INFINITY};
}

static void an_outvoted_source_is_asked_at_once_too(int source) {
  camp_with_a_bad_source_and_a_connection();
  start();
  run_until_the_daemon_is_told();
  EXPECT_REQUESTS(source, 0, 1024);
}

static void an_outvoted_source_stays_outvoted_when_the_link_comes_up(void) {
  camp_with_a_bad_source_and_a_connection();
  start();
  run_until(1);
  while (camp_hours() < 26) {
    take_turn();
    EXPECT(standing(3) == steerer_Standing_outvoted);
  }
}

// A restore goes by nothing of the steerer but these bytes, so it makes no difference which is stored.
static void the_saves_just_before_and_after_the_link_comes_up_are_the_same(void) {
  camp_with_a_bad_source_and_a_connection();
  start();
  run_until_exactly(24);
  steerer_U8List before = steerer_Steerer_save(&steerer, read_clock());
  steerer_Steerer_link_came_up(&steerer);
  save_steerer(&steerer);
  EXPECT(load_save().size == before.size && memcmp(load_save().data, before.data, before.size) == 0);
  steerer_drop_U8List(&before);

  // The restart ends the quick polling, so the outvoted source waits for the longest poll again.
  camp.connection.to = 0;
  camp.outage = (Hours){24, INFINITY};
  EXPECT(restart(steerer_known_doubt(SECOND, 0)) == KEPT_EVERYTHING);
  EXPECT_REQUESTS(3, 0, 1024);
}

static bool a_connection_leaves_the_uncertainty_high(void) {
  plan_a_connection(spread_over((Hours){48, 49}), 10 * MINUTE);
  run_with_a_colder_second_day();
  run_until_exactly(camp.connection.from + 0.5);
  return uncertainty_ns() >= 600 * MILLISECOND;
}

static void ten_minutes_of_a_poor_link_nearly_always_bring_the_uncertainty_down(void) {
  poor_camp(ENDLESS_SURVEY);
  EXPECT(failures_in(300, a_connection_leaves_the_uncertainty_high) <= 3);
}

// At first, the barred source's old range overlaps source 1's, and not source 0's new one.
static void a_barred_source_does_not_get_the_first_to_reply_barred(void) {
  steady_camp(3, ENDLESS_SURVEY);
  camp.sources[2].wrong_by_ms = 2500;
  plan_a_connection(48, 10 * MINUTE);
  start();
  run_until_exactly(48 + MINUTE / 60);
  while (camp_hours() < 72) {
    take_turn();
    EXPECT(standing(0) == steerer_Standing_believed && standing(1) == steerer_Standing_believed);
    EXPECT(standing(2) == steerer_Standing_outvoted && llabs(advice.drift_ppb - 37000) <= 100);
  }
}

static bool follows_only_right_sources_until(double hour) {
  pause_at(hour);
  while (is_before(hour)) {
    take_turn();
    if (standing(0) != steerer_Standing_believed && standing(1) != steerer_Standing_believed) return false;
    if (standing(2) == steerer_Standing_believed || advice.drift_ppb == 0) return false;
  }

  return true;
}

// The link is up for ten minutes a day, and the daemon isn't told.
static bool a_bad_source_spoils_a_week_of_short_connections(void) {
  camp.sources[2].wrong_by_ms = 2000;
  camp.outage = (Hours){24, INFINITY};
  start();
  run_until_exactly(24);
  for (int day = 2; day <= 8; day++) {
    double up_at = 24 * day + random_fraction();
    if (!follows_only_right_sources_until(up_at)) return true;
    camp.outage.from = up_at + 10 * MINUTE;
  }

  return !follows_only_right_sources_until(216);
}

static void one_bad_source_never_costs_the_drift_when_the_link_is_seldom_up(void) {
  poor_camp(ENDLESS_SURVEY);
  EXPECT(failures_in(100, a_bad_source_spoils_a_week_of_short_connections) == 0);
}

// Source 3 is in camp, and the link is down from hour 24.
static void run_for_a_day_with(Source in_camp) {
  steady_camp(4, ENDLESS_SURVEY);
  camp.sources[3] = in_camp;
  camp.outage = (Hours){24, INFINITY};
  start();
  run_until_exactly(24);
}

static void a_vague_source_does_not_pull_the_clock_in_an_outage(void) {
  run_for_a_day_with((Source){.up_ms = 1, .down_ms = 1, .gains_ppm = 14, .stated_error_ms = 5000, .is_in_camp = true});
  EXPECT(run_until(48) <= 20 && standing(3) == steerer_Standing_believed);
}

static void nor_does_one_that_was_precise_until_then(void) {
  run_for_a_day_with((Source){.up_ms = 1, .down_ms = 1, .gains_ppm = 14, .gains_from_hour = 24, .is_in_camp = true});
  camp.sources[3].stated_error_ms = 5000;
  EXPECT(run_until(60) <= 20 && standing(3) == steerer_Standing_believed);
}

static void a_precise_source_is_followed_in_an_outage(void) {
  run_for_a_day_with(RECEIVER);
  EXPECT(run_until_exactly(30) <= 20);
  camp.slow_by_ppm = 42;
  EXPECT(run_until(48) <= 20);
}

static void run_until_two_fall_silent_at_hour_24(void) {
  start();
  run_until_exactly(24);
  camp.sources[0].silent_until_hour = camp.sources[1].silent_until_hour = INFINITY;
}

static bool a_late_source_pulls_the_clock(void) {
  camp.sources[2].silent_until_hour = 25.5;
  run_until_two_fall_silent_at_hour_24();
  run_until_exactly(25.5);
  return run_until(30) > 40;
}

static void a_source_that_first_answers_in_an_outage_seldom_pulls_the_clock(void) {
  poor_camp(ENDLESS_SURVEY);
  EXPECT(failures_in(100, a_late_source_pulls_the_clock) <= 5);
}

static void a_source_that_is_as_good_as_the_silent_ones_is_followed(void) {
  steady_camp(3, ENDLESS_SURVEY);
  run_until_two_fall_silent_at_hour_24();
  camp.slow_by_ppm = 42;
  EXPECT(run_until(48) <= 50);
}

// From hour 24, the link is up for the first ten minutes of each day, and the daemon is told. The
// oscillator is 42 ppm slow from hour 168. Returns the clock's error half an hour after the call.
static double error_ms_after_the_call_at(double hour) {
  run_until_exactly(hour);
  if (hour == 168) camp.slow_by_ppm = 42;
  plan_a_connection(hour, 10 * MINUTE);
  record.knows_of_connection = false;
  run_until_exactly(hour + 0.5);
  return fabs(error_ms());
}

static void each_daily_connection_sets_the_clock_right_after_a_change_of_rate(void) {
  steady_camp(3, ENDLESS_SURVEY);
  start();
  for (int hour = 24; hour <= 504; hour += 24) EXPECT(error_ms_after_the_call_at(hour) <= 50);
}

static bool the_clock_is_out_a_week_after_a_change_of_rate(void) {
  start();
  for (int hour = 24; hour < 336; hour += 24) error_ms_after_the_call_at(hour);
  return error_ms_after_the_call_at(336) > 100;
}

static void daily_connections_of_a_poor_link_nearly_always_do_too(void) {
  poor_camp(ENDLESS_SURVEY);
  EXPECT(failures_in(100, the_clock_is_out_a_week_after_a_change_of_rate) <= 5);
}

static void replies_from_before_an_outage_do_not_steer_the_clock_away(void) {
  steady_camp(3, ENDLESS_SURVEY);
  camp.outage = (Hours){24, 96};
  start();
  run_until_exactly(96);
  camp.slow_by_ppm = 42;
  EXPECT(run_until(130) <= 50);
}

// Source 2's first reply after hour 24 is wrong by so much. Returns the clock's worst error until then.
static double run_until_a_wrong_reply(double wrong_by_ms) {
  start();
  run_until_exactly(24);
  double worst_ms = 0;
  camp.sources[2].wrong_by_ms = wrong_by_ms;
  for (int replies = record.replies_from[2]; record.replies_from[2] == replies;) {
    run_until_time_passes();
    worst_ms = fmax(worst_ms, fabs(error_ms()));
  }

  camp.sources[2].wrong_by_ms = 0;
  return worst_ms;
}

static void one_wrong_reply_does_not_overrule_the_right_sources(int row) {
  static const struct { int source_count; double wrong_by_ms; } rows[] = {
    {3, 550}, {3, -550}, {3, 700}, {7, 550}, {7, -550}, {7, 700},
  };

  steady_camp(rows[row].source_count, ENDLESS_SURVEY);
  EXPECT(run_until_a_wrong_reply(rows[row].wrong_by_ms) <= 30);
  EXPECT(run_until(48) <= 30);
}

static bool a_wrong_reply_pulls_the_clock(void) {
  run_until_a_wrong_reply(550);
  run_until_exactly(27);
  return run_until(48) > 50;
}

static void one_wrong_reply_seldom_pulls_the_clock_on_a_poor_link(void) {
  poor_camp(ENDLESS_SURVEY);
  EXPECT(failures_in(100, a_wrong_reply_pulls_the_clock) <= 5);
}

static bool queues_pull_the_clock(void) {
  start();
  run_until_exactly(24);
  return run_until(48) > 15;
}

static void quick_exchanges_keep_the_clock_close_on_a_poor_link(void) {
  poor_camp(ENDLESS_SURVEY);
  EXPECT(failures_in(100, queues_pull_the_clock) <= 5);
}

static void a_year_passes(void) {
  start();
  run_until(4);
  EXPECT(run_until(365 * 24) < 150 && record.steps == 1);
}

static void the_most_sources_are_nearly_half_bad(void) {
  camp.source_count = steerer_max_sources;
  for (int source = 0; source < steerer_max_sources; source++) {
    camp.sources[source] = (Source){.up_ms = 300, .down_ms = 300, .queue_ms = 30};
    if (source < steerer_max_sources / 2 - 1) camp.sources[source].wrong_by_ms = 5000;
  }

  start();
  run_until(1);
  EXPECT(run_until(10) < 80 && record.steps == 1);

  clock_t before = clock();
  save_steerer(&steerer);
  EXPECT(restart(steerer_known_doubt(SECOND, 0)) == KEPT_EVERYTHING && clock() - before < CLOCKS_PER_SEC);
}

static void a_bad_setting_is_reported(void) {
  start();
  settings.max_speed_ppb = -1;
  steerer_SteererOrBadSetting made = steerer_Steerer_new(&settings, read_clock());
  EXPECT(made.kind == steerer_SteererOrBadSetting_failed && made.failed == steerer_BadSetting_max_speed);
  EXPECT(start_daemon(&steerer, &settings, UNKNOWN_DOUBT) == BAD_SETTING);
}

static void begin(const char *name, int number, int seed) {
  test_name = name;
  case_number = number;
  camp = usual_camp();
  camp.seed = seed;
  settings = steerer_default_settings(camp.source_count);
}

static void run_seeds(const char *name, void (*test)(void), int seeds) {
  for (int seed = 1; seed <= seeds; seed++) {
    begin(name, 0, seed);
    test();
    steerer_drop_Steerer(&steerer);
  }

  printf("ok  %s\n", name);
}

static void run_cases(const char *name, void (*test)(int), int cases) {
  for (int number = 0; number < cases; number++) {
    begin(name, number, 1);
    test(number);
    steerer_drop_Steerer(&steerer);
  }

  printf("ok  %s\n", name);
}

// Each run begins with the usual camp and the default settings. A test is run once, or once with each
// seed from 1, or once for each case, whose number from 0 it's given.
#define RUN(test) run_seeds(#test, test, 1)
#define RUN_SEEDS(test, seeds) run_seeds(#test, test, seeds)
#define RUN_CASES(test, cases) run_cases(#test, test, cases)

int main(int argc, char **argv) {
  if (argc > 1 && strcmp(argv[1], "largest") == 0) {
    RUN(the_largest_save_is_made_and_restored_in_under_a_second);
    return 0;
  }

  if (argc > 1 && strcmp(argv[1], "odds") == 0) {
    RUN_CASES(one_bad_satellite_source_in_three_seldom_costs_the_drift, 3);
    RUN(ten_minutes_of_a_poor_link_nearly_always_bring_the_uncertainty_down);
    RUN(one_bad_source_never_costs_the_drift_when_the_link_is_seldom_up);
    RUN(a_source_that_first_answers_in_an_outage_seldom_pulls_the_clock);
    RUN(daily_connections_of_a_poor_link_nearly_always_do_too);
    RUN(one_wrong_reply_seldom_pulls_the_clock_on_a_poor_link);
    RUN(quick_exchanges_keep_the_clock_close_on_a_poor_link);
    return 0;
  }

  RUN_SEEDS(a_poor_link_keeps_the_clock_close, 50);
  RUN_SEEDS(a_link_that_is_always_lopsided_stays_within_the_uncertainty, 50);
  RUN_SEEDS(a_quick_source_is_favored_and_carries_on_through_an_outage, 50);
  RUN_SEEDS(a_survey_is_slewed_at_the_limit_and_stepped_when_it_ends, 50);
  RUN_SEEDS(a_survey_that_never_ends_is_slewed_all_the_way, 50);
  RUN_SEEDS(the_drift_carries_the_clock_through_a_week_long_outage, 50);
  RUN_SEEDS(a_bad_source_in_camp_never_steers_even_when_it_is_the_only_one_left, 50);
  RUN_SEEDS(a_source_that_goes_bad_is_dropped_until_it_mends, 50);
  RUN_SEEDS(sources_that_all_disagree_leave_the_clock_alone, 50);
  RUN_SEEDS(the_clock_recovers_from_being_set_forward_unannounced, 50);
  RUN_SEEDS(the_clock_recovers_from_being_set_back_unannounced, 50);
  RUN(a_good_receiver_keeps_the_drift_in_an_outage);
  RUN(the_drift_is_kept_when_the_receiver_is_silent_too);
  RUN(a_fast_receiver_loses_its_rate_when_outvoted);
  RUN(a_slow_receiver_loses_its_rate_when_outvoted);
  RUN(two_silent_sources_are_enough_to_give_the_drift);
  RUN(a_receiver_that_runs_off_and_then_dies_loses_its_rate);
  RUN(a_receiver_that_dies_while_it_still_overlaps_keeps_its_rate);
  RUN(with_no_other_drift_it_goes_back_to_zero);
  RUN(with_no_other_drift_it_goes_back_to_the_one_carried_over_a_disturbance);
  RUN(a_bad_source_that_changes_sides_before_an_outage_does_not_cost_the_drift);
  RUN(a_drift_is_kept_for_an_hour_after_a_disturbance);
  RUN_SEEDS(a_short_spell_of_a_poor_link_does_not_spoil_a_kept_drift, 50);
  RUN_SEEDS(the_daemon_saves_every_ten_minutes_and_after_each_step, 10);
  RUN(the_daemon_carries_on_after_a_power_cut_each_night);
  RUN(the_daemon_starts_afresh_if_the_save_is_refused);
  RUN(a_restored_drift_carries_the_clock_through_an_outage);
  RUN(a_drift_is_kept_for_an_hour_with_everything_else);
  RUN(a_drift_is_kept_for_an_hour_by_itself);
  RUN(a_good_receiver_steers_alone_after_a_night_off);
  RUN(with_no_save_nobody_is_believed_and_the_clock_loses_its_drift);
  RUN(a_barred_receiver_stays_outvoted_after_a_night_off);
  RUN(a_receiver_that_is_outvoted_after_a_night_off_loses_its_rate);
  RUN(a_false_doubt_gets_a_good_receiver_outvoted_until_the_link_is_back);
  RUN(one_change_decides_what_a_restore_keeps);
  RUN(a_damaged_save_is_refused);
  RUN_CASES(ten_minutes_of_the_link_set_the_clock_right, 3);
  RUN_CASES(sources_that_stay_silent_are_asked_less_and_less_often, 3);
  RUN_CASES(only_a_source_whose_requests_are_lost_is_asked_again_soon, 3);
  RUN_CASES(an_outvoted_source_is_asked_at_once_too, 4);
  RUN(an_outvoted_source_stays_outvoted_when_the_link_comes_up);
  RUN(the_saves_just_before_and_after_the_link_comes_up_are_the_same);
  RUN(a_barred_source_does_not_get_the_first_to_reply_barred);
  RUN(a_vague_source_does_not_pull_the_clock_in_an_outage);
  RUN(nor_does_one_that_was_precise_until_then);
  RUN(a_precise_source_is_followed_in_an_outage);
  RUN(a_source_that_is_as_good_as_the_silent_ones_is_followed);
  RUN(each_daily_connection_sets_the_clock_right_after_a_change_of_rate);
  RUN(replies_from_before_an_outage_do_not_steer_the_clock_away);
  RUN_CASES(one_wrong_reply_does_not_overrule_the_right_sources, 6);
  RUN(a_year_passes);
  RUN(the_most_sources_are_nearly_half_bad);
  RUN(a_bad_setting_is_reported);
  return 0;
}
