// Which sources are believed, and what a bad one can cost the clock.
#include <time.h>

#include "harness.h"

static void a_bad_source_in_camp_never_steers_even_when_it_is_the_only_one_left(void) {
  camp.sources[3].is_in_camp = true;
  camp.outage = (Hours){36, 132};
  start();
  run_until(4);
  EXPECT(run_until(140) < 900);
  EXPECT(standing(3) == steerer_Standing_outvoted);
}

static void a_source_that_goes_bad_is_dropped_until_it_mends(void) {
  camp.sources[3].wrong_by_ms = 0;
  start();
  run_until(6);
  camp.sources[0].wrong_by_ms = -3600000;
  EXPECT(run_until(12) < 80 && standing(0) == steerer_Standing_outvoted);
  camp.sources[0].wrong_by_ms = 0;
  EXPECT(run_until(18) < 80 && standing(0) == steerer_Standing_believed);
  EXPECT(record.steps == 1);
}

static void sources_that_all_disagree_leave_the_clock_alone(void) {
  for (int source = 0; source < 4; source++) camp.sources[source].wrong_by_ms = 60000 * source;
  start();
  run_until(24);
  EXPECT(record.steps == 0 && record.top_speed_ppb == 0 && !advice.accuracy.is_some);
}

static void the_most_sources_are_nearly_half_bad(void) {
  camp.source_count = steerer_max_sources;
  for (int source = 0; source < steerer_max_sources; source++) {
    camp.sources[source] = (Source){.up_ms = 300, .down_ms = 300, .queue_ms = 30};
    if (source < steerer_max_sources / 2 - 1) camp.sources[source].wrong_by_ms = 5000;
  }

  start();
  run_until(1);
  EXPECT(run_until(10) < 80 && record.steps == 1);

  clock_t before = clock();
  save_steerer(&steerer);
  EXPECT(restart(steerer_known_doubt(SECOND, 0)) == KEPT_EVERYTHING && clock() - before < CLOCKS_PER_SEC);
}

// The right sources' delays are lopsided opposite ways, so the bad one can overlap each of them alone.
static void a_bad_source_that_changes_sides_before_an_outage_does_not_cost_the_drift(void) {
  steady_camp(3, ENDLESS_SURVEY);
  camp.outage = (Hours){27, 51};
  camp.sources[0] = (Source){.up_ms = 900, .down_ms = 100};
  camp.sources[1] = (Source){.up_ms = 100, .down_ms = 900};
  camp.sources[2] = (Source){.up_ms = 1, .down_ms = 1, .wrong_by_ms = 700, .silent_until_hour = 24};
  start();
  run_until(25);
  camp.sources[2].wrong_by_ms = -700;
  run_until(27);
  while (camp_hours() < 51) {
    // Source 0 isn't barred, so it's believed again once its range has widened to overlap source 2's.
    if (camp_hours() < 31) EXPECT(standing(0) == steerer_Standing_outvoted);
    if (camp_hours() > 32) EXPECT(standing(0) == steerer_Standing_believed);
    EXPECT(standing(1) == steerer_Standing_believed && standing(2) == steerer_Standing_outvoted);
    EXPECT(llabs(advice.drift_ppb - 37000) <= 1000);
    run_until_time_passes();
  }

  EXPECT(llabs(clock_error() + 400 * MILLISECOND) <= 20 * MILLISECOND);
}

// At first, the barred source's old range overlaps source 1's, and not source 0's new one.
static void a_barred_source_does_not_get_the_first_to_reply_barred(void) {
  steady_camp(3, ENDLESS_SURVEY);
  camp.sources[2].wrong_by_ms = 2500;
  plan_a_connection(48, 10 * MINUTE);
  start();
  run_until_exactly(48 + MINUTE / 60);
  while (camp_hours() < 72) {
    take_turn();
    EXPECT(standing(0) == steerer_Standing_believed && standing(1) == steerer_Standing_believed);
    EXPECT(standing(2) == steerer_Standing_outvoted && llabs(advice.drift_ppb - 37000) <= 100);
  }
}

static bool a_day_long_outage_costs_the_drift(void) {
  double from_hour = spread_over((Hours){12, 36});
  camp.outage = (Hours){from_hour, from_hour + 24};
  start();
  run_until(camp.outage.to);
  return advice.drift_ppb == 0 || llabs(clock_error()) > SECOND;
}

// The bad source is about a round trip out, so it overlaps now one of the right ones and now the other.
static void one_bad_satellite_source_in_three_seldom_costs_the_drift(int bad_source) {
  poor_camp(NO_SURVEY);
  for (int source = 0; source < 3; source++) {
    camp.sources[source].up_ms = 450 + 15 * source;
    camp.sources[source].down_ms = 440 + 15 * source;
  }

  camp.sources[bad_source].wrong_by_ms = 1000;
  EXPECT(failures_in(300, a_day_long_outage_costs_the_drift) < 3);
}

static bool follows_only_right_sources_until(double hour) {
  pause_at(hour);
  while (is_before(hour)) {
    take_turn();
    if (standing(0) != steerer_Standing_believed && standing(1) != steerer_Standing_believed) return false;
    if (standing(2) == steerer_Standing_believed || advice.drift_ppb == 0) return false;
  }

  return true;
}

// The link is up for ten minutes a day, and the daemon isn't told.
static bool a_bad_source_spoils_a_week_of_short_connections(void) {
  camp.sources[2].wrong_by_ms = 2000;
  camp.outage = (Hours){24, INFINITY};
  start();
  run_until_exactly(24);
  for (int day = 2; day <= 8; day++) {
    double up_at = 24 * day + random_fraction();
    if (!follows_only_right_sources_until(up_at)) return true;
    camp.outage.from = up_at + 10 * MINUTE;
  }

  return !follows_only_right_sources_until(216);
}

static void one_bad_source_never_costs_the_drift_when_the_link_is_seldom_up(void) {
  poor_camp(ENDLESS_SURVEY);
  EXPECT(failures_in(100, a_bad_source_spoils_a_week_of_short_connections) == 0);
}

void run_voting_tests(void) {
  RUN_SEEDS(a_bad_source_in_camp_never_steers_even_when_it_is_the_only_one_left, 50);
  RUN_SEEDS(a_source_that_goes_bad_is_dropped_until_it_mends, 50);
  RUN_SEEDS(sources_that_all_disagree_leave_the_clock_alone, 50);
  RUN(the_most_sources_are_nearly_half_bad);
  RUN(a_bad_source_that_changes_sides_before_an_outage_does_not_cost_the_drift);
  RUN(a_barred_source_does_not_get_the_first_to_reply_barred);
}

void run_voting_odds(void) {
  RUN_CASES(one_bad_satellite_source_in_three_seldom_costs_the_drift, 3);
  RUN(one_bad_source_never_costs_the_drift_when_the_link_is_seldom_up);
}
