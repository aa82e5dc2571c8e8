#include "daemon.h"

static void send_due_requests(steerer_Steerer *steerer) {
  for (;;) {
    int64_t now = read_clock();
    steerer_IntOrNone source = steerer_Steerer_next_request(steerer, now);
    if (!source.is_some) return;
    send_request(source.value, now);
  }
}

steerer_Advice keep_time(steerer_Steerer *steerer) {
  send_due_requests(steerer);

  steerer_Survey survey = is_survey_recording() ? steerer_Survey_recording : steerer_Survey_idle;
  steerer_Advice advice = steerer_Steerer_steer(steerer, read_clock(), survey);
  if (advice.step_ns != 0) step_clock(advice.step_ns);
  set_clock_speed(advice.speed_ppb);

  steerer_Exchange reply;
  if (wait_for_reply(advice.wake_at, &reply)) steerer_Steerer_report(steerer, &reply);
  return advice;
}
