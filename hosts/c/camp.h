// A simulated camp, which stands in for the daemon's clock, sockets and disk.
#ifndef CAMP_H
#define CAMP_H

#include "daemon.h"

#define MILLISECOND INT64_C(1000000)
#define SECOND (1000 * MILLISECOND)

typedef struct { double from, to; } Hours;

typedef struct {
  double up_ms, down_ms;  // The quickest that each trip can be.
  double queue_ms;        // The mean of a random extra delay, each way.
  double wrong_by_ms, stated_error_ms;
  double gains_ppm, gains_from_hour;
  double silent_until_hour;
  bool is_in_camp;        // If so, the link's troubles don't affect it.
} Source;

typedef struct {
  int source_count;
  Source sources[steerer_max_sources];
  double clock_error_ms;             // How far ahead the clock starts.
  double slow_by_ppm, daily_swing_ppm;
  double loss, duplication;          // The chances for each exchange.
  double upload_queue_ms;            // The mean extra delay on the way out, every evening.
  Hours outage, survey;
  Hours connection;                  // The link works despite the outage. The daemon is told when this begins.
  Hours night;                       // The computer is off. Any wait ends when this begins.
  double night_gain_ms;              // How much further ahead the clock then comes up.
  uint64_t seed;
} Camp;

// What the daemon has done since the camp was opened.
typedef struct {
  int steps, steps_in_survey, requests, saves;
  int replies_from[steerer_max_sources];
  int64_t top_speed_ppb;
  double saved_at_hour, asked_at_hour[steerer_max_sources];
  bool knows_of_connection;
} Record;

extern Record record;

// Three servers behind a poor satellite link, and a fourth that's two seconds out.
Camp usual_camp(void);

// There's one camp at a time, and it has to outlast the run.
void open_camp(const Camp *camp);

// Moves on to the end of the night. Replies on their way are lost, and the stored save isn't.
void pass_the_night(void);

// Ends any wait at just this hour, before any other news, so that a test can look at that moment. It
// replaces the last such hour.
void pause_at(double hour);

double camp_hours(void);
bool is_before(double hour);

// Returns a number from 0 up to 1, drawn from the camp's seed.
double random_fraction(void);

// How far the clock is ahead of the true time.
int64_t clock_error(void);

#endif
