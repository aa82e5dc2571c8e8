// Keeps a simulated camp's clock for three days, through a survey, a day-long outage, and a night
// without power in the middle of that.
#include <stdio.h>
#include <stdlib.h>

#include "camp.h"

static void start(steerer_Steerer *steerer, const steerer_Settings *settings) {
  switch (start_daemon(steerer, settings, steerer_known_doubt(SECOND, 20000))) {
    case STARTED_AFRESH: puts("The daemon starts afresh."); break;
    case KEPT_ONLY_DRIFT: puts("The daemon restores just the drift."); break;
    case KEPT_EVERYTHING: puts("The daemon restores everything from its last save."); break;
    case BAD_SETTING: fputs("A setting is out of range.\n", stderr); exit(1);
  }
}

int main(void) {
  Camp camp = usual_camp();
  camp.outage = (Hours){30, 54};
  camp.survey = (Hours){26, 66};
  camp.night = (Hours){42, 48};
  camp.night_gain_ms = 400;
  open_camp(&camp);

  steerer_Settings settings = steerer_default_settings(camp.source_count);
  steerer_Steerer steerer;
  start(&steerer, &settings);

  puts("hour  true error ms  uncertainty ms  drift ppm  sources (+ believed, x outvoted)");
  for (int hour = 0; hour <= 72; hour += 4) {
    if (camp.night.from < hour && hour < camp.night.to) continue;
    if (hour == camp.night.to) {
      while (camp_hours() < camp.night.from) keep_time(&steerer);
      printf("The power is off from hour %g to hour %g.\n", camp.night.from, camp.night.to);
      steerer_drop_Steerer(&steerer);
      pass_the_night();
      start(&steerer, &settings);
    }

    steerer_Advice advice;
    do advice = keep_time(&steerer);
    while (camp_hours() < hour);

    printf("%4d  %13.1f  ", hour, (double)clock_error() / MILLISECOND);
    steerer_AccuracyOrNone accuracy = steerer_Steerer_accuracy(&steerer, read_clock());
    if (accuracy.is_some) printf("%14.1f", (double)accuracy.value.uncertainty_ns / MILLISECOND);
    else printf("%14s", "unknown");

    printf("  %9.2f  ", advice.drift_ppb / 1e3);
    for (int source = 0; source < camp.source_count; source++) {
      steerer_Standing standing = steerer_Steerer_standing(&steerer, source).value;
      putchar(standing == steerer_Standing_believed ? '+' : standing == steerer_Standing_outvoted ? 'x' : '?');
    }

    printf("%s%s\n", is_survey_recording() ? "  recording" : "", advice.is_tracking ? "" : "  on its own");
  }

  printf("Requests: %d. Steps: %d, of which %d in the survey.\n", record.requests, record.steps, record.steps_in_survey);
  steerer_drop_Steerer(&steerer);
  return 0;
}
