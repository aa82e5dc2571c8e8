// A small daemon that keeps a clock with the library. Times are in nanoseconds since 1970.
#ifndef DAEMON_H
#define DAEMON_H

#include "steerer.h"

typedef enum { BAD_SETTING, STARTED_AFRESH, KEPT_ONLY_DRIFT, KEPT_EVERYTHING } Start;

// Restores the stored save, or starts afresh if it's missing or refused. That makes the steerer,
// unless a setting is bad. README.md says how to choose the doubt.
Start start_daemon(steerer_Steerer *steerer, const steerer_Settings *settings, steerer_Doubt doubt);

// Asks the sources that are due, corrects the clock, saves if it's time to, and waits for a reply, the
// link to come up or the next deadline. Returns the advice that it followed. Call it in a loop.
steerer_Advice keep_time(steerer_Steerer *steerer);

// keep_time does this every ten minutes, and after each step. Do it at a clean shutdown too.
void save_steerer(const steerer_Steerer *steerer);

// The daemon needs these from its platform. camp.c simulates them, and the comments say what they
// would be under Linux.

// clock_gettime(CLOCK_REALTIME)
int64_t read_clock(void);

// adjtimex with ADJ_SETOFFSET. The daemon saves straight after a step, but if the power fails in
// between, the stored save knows nothing of it. The next daemon may then make the step again, and give
// too small an uncertainty. To be safe from that, remove the stored save before stepping.
void step_clock(int64_t nanoseconds);

// adjtimex with ADJ_FREQUENCY, where freq is ppb * 65536 / 1000. Linux quietly limits that to
// 500,000 ppb, so a higher max_speed_ppb needs ADJ_TICK too, or the uncertainty will be wrong.
void set_clock_speed(int64_t ppb);

// A survey mustn't start between this call and the step that may follow it.
bool is_survey_recording(void);

// Sends an NTP request whose transmit timestamp is `now`.
void send_request(int64_t source, int64_t now);

typedef enum { DEADLINE_PASSED, REPLY_ARRIVED, LINK_CAME_UP } Event;

// Returns as soon as there's a reply, which it puts in `reply`, or the terminal connects, or the clock
// reads `deadline`. It reports each connection once, even one that was made between two waits.
Event wait_for_event(int64_t deadline, steerer_Exchange *reply);

// Writes a new file, syncs it and renames it over the old one. If that fails, it has to remove the
// old one, since the doubt only covers what the daemon does in ten minutes.
void store_save(steerer_Bytes save);

// Returns the stored save, or no bytes if there isn't one. They're only read until the next call.
steerer_Bytes load_save(void);

#endif
