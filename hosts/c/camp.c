#include "camp.h"

#include <math.h>
#include <stdlib.h>
#include <string.h>

#define START (1800000000 * SECOND)

enum { MAX_PACKETS = 8 * steerer_max_sources };

typedef struct { int64_t arrives; steerer_Exchange exchange; } Packet;

Record record;

static const Camp *camp;
static int64_t true_time, pause_time, error, speed_ppb;
static double error_fraction;
static uint64_t random_state;
static Packet packets[MAX_PACKETS];
static int packet_count;
static uint8_t disk[1 << 20];
static size_t disk_size;

Camp usual_camp(void) {
  return (Camp){
    .source_count = 4,
    .sources = {
      {.up_ms = 310, .down_ms = 300, .queue_ms = 30},
      {.up_ms = 330, .down_ms = 325, .queue_ms = 40},
      {.up_ms = 350, .down_ms = 335, .queue_ms = 30},
      {.up_ms = 290, .down_ms = 290, .queue_ms = 10, .wrong_by_ms = 2000},
    },
    .clock_error_ms = -42000,
    .slow_by_ppm = 37,
    .daily_swing_ppm = 1,
    .loss = 0.2,
    .duplication = 0.1,
    .upload_queue_ms = 1500,
    .seed = 1,
  };
}

void open_camp(const Camp *chosen) {
  camp = chosen;
  record = (Record){0};
  true_time = pause_time = START;
  error = llround(camp->clock_error_ms * MILLISECOND);
  error_fraction = speed_ppb = packet_count = disk_size = 0;
  random_state = camp->seed;
}

static int64_t time_at(double hour) { return START + llround(hour * 3600 * SECOND); }

bool is_before(double hour) { return true_time < time_at(hour); }
void pause_at(double hour) { pause_time = time_at(hour); }

void pass_the_night(void) {
  if (is_before(camp->night.to)) true_time = time_at(camp->night.to);
  error += llround(camp->night_gain_ms * MILLISECOND);
  packet_count = 0;
}

void store_save(steerer_Bytes save) {
  if (save.size > sizeof disk) abort();
  memmove(disk, save.data, save.size);
  disk_size = save.size;
  record.saves++;
  record.saved_at_hour = camp_hours();
}

steerer_Bytes load_save(void) { return (steerer_Bytes){disk, disk_size}; }

double camp_hours(void) { return (double)(true_time - START) / (3600 * SECOND); }
int64_t clock_error(void) { return error; }
int64_t read_clock(void) { return true_time + error; }

static bool is_during(Hours hours) { return hours.from <= camp_hours() && camp_hours() < hours.to; }
bool is_survey_recording(void) { return is_during(camp->survey); }

void step_clock(int64_t nanoseconds) {
  error += nanoseconds;
  record.steps++;
  record.steps_in_survey += is_survey_recording();
}

void set_clock_speed(int64_t ppb) {
  speed_ppb = ppb;
  if (llabs(ppb) > record.top_speed_ppb) record.top_speed_ppb = llabs(ppb);
}

double random_fraction(void) {
  random_state = random_state * 6364136223846793005u + 1442695040888963407u;
  return (double)(random_state >> 11) / 0x1p53;
}

static double random_delay(double mean) { return -mean * log(1 - random_fraction()); }

static void deliver(int64_t arrives, steerer_Exchange exchange) {
  if (packet_count == MAX_PACKETS) abort();
  packets[packet_count++] = (Packet){arrives, exchange};
}

void send_request(int64_t index, int64_t now) {
  const Source *source = &camp->sources[index];
  record.requests++;
  record.asked_at_hour[index] = camp_hours();
  if (camp_hours() < source->silent_until_hour) return;

  double up_ms = source->up_ms + random_delay(source->queue_ms);
  double down_ms = source->down_ms + random_delay(source->queue_ms);
  if (!source->is_in_camp) {
    if ((is_during(camp->outage) && !is_during(camp->connection)) || random_fraction() < camp->loss) return;
    if (fmod(camp_hours(), 24) >= 19) up_ms += random_delay(camp->upload_queue_ms);
  }

  int64_t there = true_time + llround(up_ms * MILLISECOND);
  int64_t back = there + llround(down_ms * MILLISECOND);
  double gained_ms = fmax(camp_hours() - source->gains_from_hour, 0) * 3600 * source->gains_ppm / 1000;
  int64_t said = there + llround((source->wrong_by_ms + gained_ms) * MILLISECOND);
  steerer_Exchange exchange = {.source = index, .request_sent = now, .request_received = said, .reply_sent = said};
  exchange.source_error_ns = llround(source->stated_error_ms * MILLISECOND);
  record.replies_from[index]++;
  deliver(back, exchange);
  if (random_fraction() < camp->duplication) deliver(back + llround(random_delay(5) * SECOND), exchange);
}

static void pass_time(int64_t span) {
  double slow_by_ppm = camp->slow_by_ppm + camp->daily_swing_ppm * sin(camp_hours() / 24 * 2 * M_PI);
  double gained = span * ((1 + speed_ppb / 1e9) / (1 + slow_by_ppm / 1e6) - 1) + error_fraction;
  error += llround(gained);
  error_fraction = gained - llround(gained);
  true_time += span;
}

// Returns the part of the span from now that comes before `moment`, or all of it if that has passed.
static int64_t cut_short(int64_t span, int64_t moment) {
  return true_time < moment && moment - true_time < span ? moment - true_time : span;
}

Event wait_for_event(int64_t deadline, steerer_Exchange *reply) {
  Packet *next = NULL;
  for (Packet *packet = packets; packet < packets + packet_count; packet++) {
    if (!next || packet->arrives < next->arrives) next = packet;
  }

  while (!next || next->arrives > true_time) {
    if (camp->connection.to > 0 && !is_before(camp->connection.from) && !record.knows_of_connection) {
      record.knows_of_connection = true;
      return LINK_CAME_UP;
    }

    int64_t span = deadline - read_clock();
    if (span <= 0) return DEADLINE_PASSED;
    if (span > 10 * SECOND) span = 10 * SECOND;
    if (next) span = cut_short(span, next->arrives);
    span = cut_short(span, time_at(camp->connection.from));
    span = cut_short(span, time_at(camp->night.from));
    pass_time(cut_short(span, pause_time));
    if (true_time == time_at(camp->night.from) || true_time == pause_time) return DEADLINE_PASSED;
  }

  *reply = next->exchange;
  reply->reply_received = read_clock();

  // The rest keep their order, so replies that arrive together come in the order that they were asked for.
  packet_count--;
  memmove(next, next + 1, (packets + packet_count - next) * sizeof *next);
  return REPLY_ARRIVED;
}
