// What happens when the daemon is told that the link has come up.
#include <string.h>

#include "harness.h"

static void run_until_the_daemon_is_told(void) {
  while (!record.knows_of_connection) take_turn();
  EXPECT(camp_hours() == camp.connection.from);
  for (int source = 0; source < camp.source_count; source++) {
    EXPECT((camp_hours() - record.asked_at_hour[source]) * 3600 > 16);
  }
}

// Expects the source's next requests at just these seconds from the start of the connection.
#define EXPECT_REQUESTS(source, ...) \
  expect_requests(source, (int[]){__VA_ARGS__}, sizeof (int[]){__VA_ARGS__} / sizeof(int))

static void expect_requests(int source, const int *seconds, int count) {
  for (int request = 0; request < count; request++) {
    double last = record.asked_at_hour[source];
    while (record.asked_at_hour[source] == last) take_turn();
    EXPECT(lround((record.asked_at_hour[source] - camp.connection.from) * 3600) == seconds[request]);
  }
}

static void sources_that_stay_silent_are_asked_less_and_less_often(int source) {
  steady_camp(3, NO_SURVEY);
  plan_a_connection(48, 0);
  start();
  run_until_the_daemon_is_told();
  EXPECT_REQUESTS(source, 0, 16, 32, 64, 96, 160, 224, 352, 480, 736, 992, 1504, 2016, 3040, 4064);
}

static void only_a_source_whose_requests_are_lost_is_asked_again_soon(int source) {
  steady_camp(3, NO_SURVEY);
  plan_a_connection(48, INFINITY);
  start();
  run_until_the_daemon_is_told();
  camp.sources[1].silent_until_hour = 48 + 0.4 * MINUTE;
  if (source == 1) EXPECT_REQUESTS(source, 0, 16, 32, 1056);
  else EXPECT_REQUESTS(source, 0, 1024);
}

static void run_with_a_colder_second_day(void) {
  start();
  run_until_exactly(24);
  camp.slow_by_ppm = 42;
}

static void ten_minutes_of_the_link_set_the_clock_right(int source) {
  steady_camp(3, ENDLESS_SURVEY);
  plan_a_connection(48, 10 * MINUTE);
  run_with_a_colder_second_day();
  run_until_exactly(48);
  steerer_Accuracy before = steerer_Steerer_accuracy(&steerer, read_clock()).value;
  EXPECT(llabs(clock_error() + 430 * MILLISECOND) < 10 * MILLISECOND);
  EXPECT(llabs(before.uncertainty_ns - 2 * SECOND) < 200 * MILLISECOND);

  run_until_the_daemon_is_told();
  steerer_Accuracy after = steerer_Steerer_accuracy(&steerer, read_clock()).value;
  EXPECT(after.offset_ns == before.offset_ns && after.uncertainty_ns == before.uncertainty_ns);

  EXPECT_REQUESTS(source, 0, 1024);
  run_until_exactly(48.5);
  EXPECT(llabs(clock_error()) <= 50 * MILLISECOND && uncertainty_ns() < 400 * MILLISECOND);
}

static bool a_connection_leaves_the_uncertainty_high(void) {
  plan_a_connection(spread_over((Hours){48, 49}), 10 * MINUTE);
  run_with_a_colder_second_day();
  run_until_exactly(camp.connection.from + 0.5);
  return uncertainty_ns() >= 600 * MILLISECOND;
}

static void ten_minutes_of_a_poor_link_nearly_always_bring_the_uncertainty_down(void) {
  poor_camp(ENDLESS_SURVEY);
  EXPECT(failures_in(300, a_connection_leaves_the_uncertainty_high) <= 3);
}

// The link never fails, and the daemon is told at hour 24 that it's up. Source 3 is 2 s ahead.
static void camp_with_a_bad_source_and_a_connection(void) {
  steady_camp(4, NO_SURVEY);
  camp.sources[3].wrong_by_ms = 2000;
  camp.connection = (Hours){24, INFINITY};
}

static void every_source_is_asked_when_the_link_comes_up_even_if_outvoted(int source) {
  camp_with_a_bad_source_and_a_connection();
  start();
  run_until_the_daemon_is_told();
  EXPECT_REQUESTS(source, 0, 1024);
}

static void an_outvoted_source_stays_outvoted_when_the_link_comes_up(void) {
  camp_with_a_bad_source_and_a_connection();
  start();
  run_until(1);
  while (camp_hours() < 26) {
    take_turn();
    EXPECT(standing(3) == steerer_Standing_outvoted);
  }
}

// A restore goes by nothing of the steerer but these bytes, so it makes no difference which is stored.
static void the_saves_just_before_and_after_the_link_comes_up_are_the_same(void) {
  camp_with_a_bad_source_and_a_connection();
  start();
  run_until_exactly(24);
  steerer_U8List before = steerer_Steerer_save(&steerer, read_clock());
  steerer_Steerer_link_came_up(&steerer);
  save_steerer(&steerer);
  EXPECT(load_save().size == before.size && memcmp(load_save().data, before.data, before.size) == 0);
  steerer_drop_U8List(&before);

  // The restart ends the quick polling, so the outvoted source waits for the longest poll again.
  camp.connection.to = 0;
  camp.outage = (Hours){24, INFINITY};
  EXPECT(restart(steerer_known_doubt(SECOND, 0)) == KEPT_EVERYTHING);
  EXPECT_REQUESTS(3, 0, 1024);
}

void run_link_tests(void) {
  RUN_CASES(sources_that_stay_silent_are_asked_less_and_less_often, 3);
  RUN_CASES(only_a_source_whose_requests_are_lost_is_asked_again_soon, 3);
  RUN_CASES(ten_minutes_of_the_link_set_the_clock_right, 3);
  RUN_CASES(every_source_is_asked_when_the_link_comes_up_even_if_outvoted, 4);
  RUN(an_outvoted_source_stays_outvoted_when_the_link_comes_up);
  RUN(the_saves_just_before_and_after_the_link_comes_up_are_the_same);
}

void run_link_odds(void) {
  RUN(ten_minutes_of_a_poor_link_nearly_always_bring_the_uncertainty_down);
}
