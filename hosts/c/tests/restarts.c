// How the daemon starts and saves, and what a restore keeps or refuses.
#include <stdio.h>
#include <string.h>
#include <time.h>

#include "harness.h"

static void a_bad_setting_is_reported(void) {
  start();
  settings.max_speed_ppb = -1;
  steerer_SteererOrBadSetting made = steerer_Steerer_new(&settings, read_clock());
  EXPECT(made.kind == steerer_SteererOrBadSetting_failed && made.failed == steerer_BadSetting_max_speed);
  EXPECT(start_daemon(&steerer, &settings, UNKNOWN_DOUBT) == BAD_SETTING);
}

static void the_daemon_saves_every_ten_minutes_and_after_each_step(void) {
  camp.outage = (Hours){10, 20};
  start();
  while (camp_hours() < 24) {
    int saves = record.saves;
    run_until_time_passes();
    EXPECT(advice.step_ns == 0 || record.saves == saves + 1);
    EXPECT((camp_hours() - record.saved_at_hour) * 3600 < 601);
  }

  EXPECT(record.steps == 1 && record.saves <= 24 * 6 + 2);
}

// The save is up to ten minutes old, and the doubt allows for a slew at the limit since then.
static bool a_power_cut_each_night_leaves_the_clock_out(void) {
  double cut_at = spread_over((Hours){0, 5});
  start();
  for (int day = 0; day < 5; day++) {
    camp.night = (Hours){24 * day + cut_at, 24 * day + 13};
    camp.night_gain_ms = day % 2 ? 500 : -500;
    run_until(camp.night.from);
    EXPECT(restart(steerer_known_doubt(SECOND, 20000)) == KEPT_EVERYTHING);
    EXPECT(standing(3) == steerer_Standing_outvoted);
  }

  run_until(24 * 5);
  return run_until(24 * 5 + 4) >= 80;
}

static void the_daemon_carries_on_after_a_power_cut_each_night(void) {
  EXPECT(failures_in(50, a_power_cut_each_night_leaves_the_clock_out) == 0);
}

static void the_daemon_starts_afresh_if_the_save_is_refused(void) {
  start();
  run_until(6);
  steerer_Bytes save = load_save();
  store_save((steerer_Bytes){save.data, save.size - 1});
  EXPECT(restart(UNKNOWN_DOUBT) == STARTED_AFRESH);
  run_until_time_passes();
  EXPECT(advice.drift_ppb == 0 && restart(UNKNOWN_DOUBT) == KEPT_ONLY_DRIFT);
}

static void a_negative_doubt_starts_the_daemon_afresh_and_costs_it_the_save(void) {
  steady_camp(3, ENDLESS_SURVEY);
  start();
  run_until_exactly(24);
  EXPECT(restart(steerer_known_doubt(-1, 0)) == STARTED_AFRESH);
  take_turn();
  EXPECT(advice.drift_ppb == 0);

  EXPECT(restart(steerer_known_doubt(SECOND, 0)) == KEPT_EVERYTHING);
  take_turn();
  EXPECT(advice.drift_ppb == 0 && !advice.accuracy.is_some);
}

// This notices any change to a save's layout or numbers. If that's meant, keep the old file for
// tests/old_save.tests, and make a new one for this.
static void a_save_has_the_same_bytes_as_before(void) {
  steady_camp(3, ENDLESS_SURVEY);
  start();
  run_and_save_at(24);

  static uint8_t before[1 << 16];
  FILE *file = fopen("tests/saves/second_layout.save", "rb");
  EXPECT(file != NULL);
  size_t size = fread(before, 1, sizeof before, file);
  fclose(file);
  EXPECT(load_save().size == size && memcmp(load_save().data, before, size) == 0);
}

// Source 3 is a receiver in camp. The link goes down and the power goes off at hour 24, and the clock
// comes up 800 ms further ahead at hour 32.
static Source *camp_with_a_night_off(void) {
  steady_camp(4, NO_SURVEY);
  camp.sources[3] = RECEIVER;
  camp.outage = (Hours){24, INFINITY};
  camp.night = (Hours){24, 32};
  camp.night_gain_ms = 800;
  return &camp.sources[3];
}

static void restart_in_the_morning(void) {
  run_and_save_at(camp.night.from);
  int64_t saved_ns = uncertainty_ns();
  EXPECT(restart(steerer_known_doubt(SECOND, 20000)) == KEPT_EVERYTHING);
  EXPECT(llabs(uncertainty_ns() - saved_ns - 1576 * MILLISECOND) < MILLISECOND / 2);
}

static void a_good_receiver_steers_alone_after_a_night_off(void) {
  camp_with_a_night_off();
  start();
  restart_in_the_morning();
  for (int source = 0; source < 4; source++) EXPECT(standing(source) == steerer_Standing_believed);

  int requests = record.requests;
  run_until_time_passes();
  EXPECT(record.requests == requests + 4 && !advice.is_tracking);
  run_until_time_passes();
  EXPECT(advice.is_tracking);

  run_until(33);
  EXPECT(run_until(56) <= 5 && record.steps == 0);
}

static void with_no_save_nobody_is_believed_and_the_clock_loses_its_drift(void) {
  camp_with_a_night_off();
  start();
  run_until(24);
  store_save((steerer_Bytes){load_save().data, 0});
  EXPECT(restart(steerer_known_doubt(SECOND, 20000)) == STARTED_AFRESH);

  run_until(56);
  for (int source = 0; source < 4; source++) EXPECT(standing(source) == steerer_Standing_unconfirmed);
  EXPECT(llabs(clock_error() - (800 - 3200) * MILLISECOND) <= 50 * MILLISECOND);
}

static void a_barred_receiver_stays_outvoted_after_a_night_off(void) {
  camp_with_a_night_off()->wrong_by_ms = 2000;
  start();
  restart_in_the_morning();
  while (camp_hours() < 56) {
    run_until_time_passes();
    EXPECT(standing(3) == steerer_Standing_outvoted);
    EXPECT(llabs(clock_error() - 800 * MILLISECOND) <= 20 * MILLISECOND);
  }
}

static void a_receiver_that_is_outvoted_after_a_night_off_loses_its_rate(void) {
  Source *receiver = camp_with_a_night_off();
  receiver->gains_ppm = 20;
  receiver->gains_from_hour = 21;
  camp.outage.from = 20;
  start();
  restart_in_the_morning();
  EXPECT(standing(3) == steerer_Standing_believed);

  receiver->wrong_by_ms = 60000;
  run_until_time_passes();
  EXPECT(llabs(advice.drift_ppb - 57000) <= 1000);

  while (camp_hours() < 56) {
    EXPECT(standing(3) == steerer_Standing_outvoted);
    run_until_time_passes();
    EXPECT(llabs(advice.drift_ppb - 37000) <= 1000);
  }
}

static void a_false_doubt_gets_a_good_receiver_outvoted_until_the_link_is_back(void) {
  camp_with_a_night_off();
  camp.outage.to = 36;
  start();
  run_and_save_at(camp.night.from);
  EXPECT(restart(steerer_known_doubt(0, 0)) == KEPT_EVERYTHING);

  while (camp_hours() < 36) keep_time(&steerer);
  EXPECT(standing(3) == steerer_Standing_outvoted && clock_error() > uncertainty_ns());
  while (camp_hours() < 38) keep_time(&steerer);
  EXPECT(standing(3) == steerer_Standing_believed && run_until(40) <= 5);
}

// Restores the stored save in place of the steerer, and takes its first advice.
static steerer_Kept restore_with(steerer_Settings changed, int64_t now, int64_t doubt_ns) {
  steerer_Doubt doubt = steerer_known_doubt(doubt_ns, 0);
  steerer_RestoredOrRefusal restored = steerer_Steerer_restore(&changed, load_save(), now, &doubt);
  EXPECT(restored.kind == steerer_RestoredOrRefusal_ok);
  steerer_drop_Steerer(&steerer);
  steerer = restored.ok.steerer;
  advice = steerer_Steerer_steer(&steerer, now, steerer_Survey_idle);
  return restored.ok.kept;
}

static steerer_Refusal refusal_of(steerer_Settings changed, steerer_Bytes save, int64_t doubt_ns) {
  steerer_Doubt doubt = steerer_known_doubt(doubt_ns, 0);
  steerer_RestoredOrRefusal restored = steerer_Steerer_restore(&changed, save, read_clock(), &doubt);
  EXPECT(restored.kind == steerer_RestoredOrRefusal_failed);
  return restored.failed;
}

static void one_change_decides_what_a_restore_keeps(void) {
  camp_with_a_night_off();
  start();
  run_and_save_at(camp.night.from);
  int64_t now = read_clock(), day = 86400 * SECOND, drift_ppb = advice.drift_ppb;
  steerer_Settings wandering = settings, less_drift = settings, slow = settings, still = settings;
  wandering.wander_ppb = 20000;
  less_drift.max_drift_ppb = 30000;
  slow.max_speed_ppb = 20000;
  still.max_speed_ppb = 0;

  steerer_Kept only_drift = steerer_Kept_only_drift, everything = steerer_Kept_everything;
  EXPECT(restore_with(settings, 946684800 * SECOND, SECOND) == only_drift && advice.drift_ppb == drift_ppb);
  EXPECT(restore_with(steerer_default_settings(5), now, SECOND) == only_drift && advice.drift_ppb == drift_ppb);
  EXPECT(restore_with(wandering, now, SECOND) == only_drift && advice.drift_ppb == drift_ppb);
  EXPECT(restore_with(settings, now, day + 1) == only_drift && advice.drift_ppb == drift_ppb);
  EXPECT(restore_with(less_drift, now, SECOND) == only_drift && advice.drift_ppb == 0);
  EXPECT(restore_with(settings, now, day) == everything);
  EXPECT(restore_with(slow, now, SECOND) == everything && advice.speed_ppb == 20000);

  EXPECT(refusal_of(settings, load_save(), -1).kind == steerer_Refusal_negative_doubt);
  steerer_Refusal refusal = refusal_of(still, load_save(), SECOND);
  EXPECT(refusal.kind == steerer_Refusal_bad_setting && refusal.bad_setting == steerer_BadSetting_max_speed);
}

static bool is_not_a_save(const uint8_t *bytes, size_t size) {
  return refusal_of(settings, (steerer_Bytes){bytes, size}, SECOND).kind == steerer_Refusal_not_a_save;
}

static void a_damaged_save_is_refused(void) {
  camp_with_a_night_off();
  start();
  run_and_save_at(camp.night.from);
  size_t size = load_save().size;
  uint8_t *bytes = malloc(size + 1);
  memcpy(bytes, load_save().data, size);

  EXPECT(is_not_a_save(NULL, 0));
  for (size_t shorter = 0; shorter < size; shorter++) EXPECT(is_not_a_save(bytes, shorter));
  for (int added = 0; added < 256; added++) {
    bytes[size] = added;
    EXPECT(is_not_a_save(bytes, size + 1));
  }

  for (size_t at = 0; at < size; at++) {
    uint8_t right = bytes[at];
    while (++bytes[at] != right) EXPECT(is_not_a_save(bytes, size));
  }

  free(bytes);
}

static void the_largest_save_is_made_and_restored_in_under_a_second(void) {
  camp.source_count = steerer_max_sources;
  start();
  int64_t now = read_clock();
  for (int round = 0; round < 100; round++) {
    now += 1100 * SECOND;
    for (int source = 0; source < steerer_max_sources; source++) {
      EXPECT(steerer_Steerer_next_request(&steerer, now).value == source);
    }

    int64_t said = now + 300 * MILLISECOND;
    steerer_Exchange reply = {.request_sent = now, .request_received = said, .reply_sent = said};
    reply.reply_received = now += 600 * MILLISECOND;
    for (; reply.source < steerer_max_sources; reply.source++) {
      EXPECT(steerer_Steerer_report(&steerer, &reply) == steerer_Receipt_accepted);
    }
  }

  clock_t before = clock();
  steerer_U8List save = steerer_Steerer_save(&steerer, now);
  store_save((steerer_Bytes){save.data, save.size});
  EXPECT(restore_with(settings, now, SECOND) == steerer_Kept_everything);
  EXPECT(clock() - before < CLOCKS_PER_SEC);
  steerer_drop_U8List(&save);
}

void run_restart_tests(void) {
  RUN(a_bad_setting_is_reported);
  RUN_SEEDS(the_daemon_saves_every_ten_minutes_and_after_each_step, 10);
  RUN(the_daemon_carries_on_after_a_power_cut_each_night);
  RUN(the_daemon_starts_afresh_if_the_save_is_refused);
  RUN(a_negative_doubt_starts_the_daemon_afresh_and_costs_it_the_save);
  RUN(a_save_has_the_same_bytes_as_before);
  RUN(a_good_receiver_steers_alone_after_a_night_off);
  RUN(with_no_save_nobody_is_believed_and_the_clock_loses_its_drift);
  RUN(a_barred_receiver_stays_outvoted_after_a_night_off);
  RUN(a_receiver_that_is_outvoted_after_a_night_off_loses_its_rate);
  RUN(a_false_doubt_gets_a_good_receiver_outvoted_until_the_link_is_back);
  RUN(one_change_decides_what_a_restore_keeps);
  RUN(a_damaged_save_is_refused);
}

void run_largest_save(void) {
  RUN(the_largest_save_is_made_and_restored_in_under_a_second);
}
