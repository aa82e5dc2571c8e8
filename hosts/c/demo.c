// Keeps a simulated camp's clock for three days, through a survey and a day-long outage.
#include <stdio.h>

#include "camp.h"

int main(void) {
  Camp camp = usual_camp();
  camp.outage = (Hours){30, 54};
  camp.survey = (Hours){26, 66};
  open_camp(&camp);

  steerer_Settings settings = steerer_default_settings(camp.source_count);
  steerer_SteererOrBadSetting made = steerer_Steerer_new(&settings, read_clock());
  if (made.kind != steerer_SteererOrBadSetting_ok) {
    fprintf(stderr, "Setting %d is out of range.\n", made.failed);
    return 1;
  }

  puts("hour  true error ms  uncertainty ms  drift ppm  sources (+ believed, x outvoted)");
  for (int hour = 0; hour <= 72; hour += 4) {
    steerer_Advice advice;
    do advice = keep_time(&made.ok);
    while (camp_hours() < hour);

    printf("%4d  %13.1f  ", hour, (double)clock_error() / MILLISECOND);
    steerer_AccuracyOrNone accuracy = steerer_Steerer_accuracy(&made.ok, read_clock());
    if (accuracy.is_some) printf("%14.1f", (double)accuracy.value.uncertainty_ns / MILLISECOND);
    else printf("%14s", "unknown");

    printf("  %9.2f  ", advice.drift_ppb / 1e3);
    for (int source = 0; source < camp.source_count; source++) {
      steerer_Standing standing = steerer_Steerer_standing(&made.ok, source).value;
      putchar(standing == steerer_Standing_believed ? '+' : standing == steerer_Standing_outvoted ? 'x' : '?');
    }

    printf("%s%s\n", is_survey_recording() ? "  recording" : "", advice.is_tracking ? "" : "  on its own");
  }

  printf("Requests: %d. Steps: %d, of which %d in the survey.\n", record.requests, record.steps, record.steps_in_survey);
  steerer_drop_Steerer(&made.ok);
  return 0;
}
