#include "harness.h"

#include <stdio.h>

Camp camp;
steerer_Settings settings;
steerer_Steerer steerer;
steerer_Advice advice;

static const char *test_name;
static int case_number, trial, trial_count;

void fail(const char *file, int line, const char *condition) {
  printf("FAILED at %s:%d, in case %d of %s, with seed %d, at hour %.3f: %s\n", file, line, case_number, test_name,
         (int)camp.seed, camp_hours(), condition);
  exit(1);
}

static void begin(const char *name, int number, int seed) {
  test_name = name;
  case_number = number;
  camp = usual_camp();
  camp.seed = seed;
  settings = steerer_default_settings(camp.source_count);
}

void run_seeds(const char *name, void (*test)(void), int seeds) {
  for (int seed = 1; seed <= seeds; seed++) {
    begin(name, 0, seed);
    test();
    steerer_drop_Steerer(&steerer);
  }

  printf("ok  %s\n", name);
}

void run_cases(const char *name, void (*test)(int), int cases) {
  for (int number = 0; number < cases; number++) {
    begin(name, number, 1);
    test(number);
    steerer_drop_Steerer(&steerer);
  }

  printf("ok  %s\n", name);
}

int failures_in(int trials, bool (*goes_wrong)(void)) {
  Camp planned = camp;
  int failures = 0;
  for (trial = 1, trial_count = trials; trial <= trials; trial++) {
    if (trial > 1) steerer_drop_Steerer(&steerer);
    camp = planned;
    camp.seed = trial;
    failures += goes_wrong();
  }

  return failures;
}

double spread_over(Hours hours) { return hours.from + (hours.to - hours.from) * trial / trial_count; }

void steady_camp(int source_count, Hours survey) {
  camp = (Camp){.source_count = source_count, .slow_by_ppm = 37, .survey = survey};
  for (int source = 0; source < source_count; source++) camp.sources[source] = (Source){.up_ms = 300, .down_ms = 300};
}

void poor_camp(Hours survey) {
  steady_camp(3, survey);
  camp.loss = 0.2;
  for (int source = 0; source < 3; source++) camp.sources[source].queue_ms = 30;
}

void plan_a_connection(double hour, double hours) {
  camp.outage = (Hours){24, INFINITY};
  camp.connection = (Hours){hour, hour + hours};
}

void start(void) {
  open_camp(&camp);
  settings.source_count = camp.source_count;
  EXPECT(start_daemon(&steerer, &settings, UNKNOWN_DOUBT) == STARTED_AFRESH);
}

Start restart(steerer_Doubt doubt) {
  steerer_drop_Steerer(&steerer);
  pass_the_night();
  return start_daemon(&steerer, &settings, doubt);
}

void take_turn(void) {
  advice = keep_time(&steerer);
  EXPECT(record.steps_in_survey == 0);
  EXPECT(record.top_speed_ppb <= settings.max_speed_ppb);

  steerer_AccuracyOrNone accuracy = steerer_Steerer_accuracy(&steerer, read_clock());
  EXPECT(!accuracy.is_some || llabs(clock_error()) <= accuracy.value.uncertainty_ns);
}

double run_until(double hour) {
  double worst_ms = 0;
  while (is_before(hour)) {
    take_turn();
    worst_ms = fmax(worst_ms, fabs(error_ms()));
  }

  return worst_ms;
}

double run_until_exactly(double hour) {
  pause_at(hour);
  return run_until(hour);
}

void run_until_time_passes(void) {
  for (double hour = camp_hours(); camp_hours() == hour;) take_turn();
}

void run_and_save_at(double hour) {
  run_until_exactly(hour);
  save_steerer(&steerer);
}

double error_ms(void) { return (double)clock_error() / MILLISECOND; }

int64_t uncertainty_ns(void) {
  steerer_AccuracyOrNone accuracy = steerer_Steerer_accuracy(&steerer, read_clock());
  EXPECT(accuracy.is_some);
  return accuracy.value.uncertainty_ns;
}

steerer_Standing standing(int source) { return steerer_Steerer_standing(&steerer, source).value; }
