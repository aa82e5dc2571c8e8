#include "daemon.h"

#define SAVE_INTERVAL (600 * INT64_C(1000000000))

static bool has_saved;
static int64_t saved_at;

Start start_daemon(steerer_Steerer *steerer, const steerer_Settings *settings, steerer_Doubt doubt) {
  has_saved = false;
  set_clock_speed(0);  // The last daemon's speed may still be in force.

  steerer_Bytes save = load_save();
  steerer_RestoredOrRefusal restored = steerer_Steerer_restore(settings, save, read_clock(), &doubt);
  if (restored.kind == steerer_RestoredOrRefusal_ok) {
    *steerer = restored.ok.steerer;
    return restored.ok.kept == steerer_Kept_everything ? KEPT_EVERYTHING : KEPT_ONLY_DRIFT;
  }

  steerer_SteererOrBadSetting made = steerer_Steerer_new(settings, read_clock());
  if (made.kind != steerer_SteererOrBadSetting_ok) return BAD_SETTING;
  *steerer = made.ok;
  return STARTED_AFRESH;
}

void save_steerer(const steerer_Steerer *steerer) {
  has_saved = true;
  saved_at = read_clock();
  steerer_U8List save = steerer_Steerer_save(steerer, saved_at);
  store_save((steerer_Bytes){save.data, save.size});
  steerer_drop_U8List(&save);
}

static int64_t next_save_at(void) { return saved_at < INT64_MAX - SAVE_INTERVAL ? saved_at + SAVE_INTERVAL : INT64_MAX; }

// The first turn saves too, or a daemon that kept restarting could steer for hours with no new save.
static bool is_save_due(void) {
  int64_t now = read_clock();
  return !has_saved || now < saved_at || now >= next_save_at();
}

static void send_due_requests(steerer_Steerer *steerer) {
  for (;;) {
    int64_t now = read_clock();
    steerer_IntOrNone source = steerer_Steerer_next_request(steerer, now);
    if (!source.is_some) return;
    send_request(source.value, now);
  }
}

steerer_Advice keep_time(steerer_Steerer *steerer) {
  send_due_requests(steerer);

  steerer_Survey survey = is_survey_recording() ? steerer_Survey_recording : steerer_Survey_idle;
  steerer_Advice advice = steerer_Steerer_steer(steerer, read_clock(), survey);
  if (advice.step_ns != 0) step_clock(advice.step_ns);
  set_clock_speed(advice.speed_ppb);
  if (advice.step_ns != 0 || is_save_due()) save_steerer(steerer);

  int64_t deadline = advice.wake_at < next_save_at() ? advice.wake_at : next_save_at();
  steerer_Exchange reply;
  switch (wait_for_event(deadline, &reply)) {
    case REPLY_ARRIVED: steerer_Steerer_report(steerer, &reply); break;
    case LINK_CAME_UP: steerer_Steerer_link_came_up(steerer); break;
    case DEADLINE_PASSED: break;
  }

  return advice;
}
