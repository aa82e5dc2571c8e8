// What the C tests share. A test sets up a camp, runs the daemon in it, and compares its clock with the
// true time. Each of the other files has the tests of one subject, and lists them at its end.
#ifndef HARNESS_H
#define HARNESS_H

#include <math.h>
#include <stdlib.h>

#include "camp.h"

#define MINUTE (1.0 / 60)  // In hours.
#define NO_SURVEY ((Hours){0, 0})
#define ENDLESS_SURVEY ((Hours){0, INFINITY})
#define RECEIVER ((Source){.up_ms = 1, .down_ms = 1, .is_in_camp = true})
#define UNKNOWN_DOUBT ((steerer_Doubt){.kind = steerer_Doubt_unknown})

// Each run of a test begins with the usual camp and the default settings. It may change the camp as it goes.
extern Camp camp;
extern steerer_Settings settings;
extern steerer_Steerer steerer;
extern steerer_Advice advice;  // The last turn's.

// Running tests

#define EXPECT(condition) ((condition) ? (void)0 : fail(__FILE__, __LINE__, #condition))

// A test is run once, or once with each seed from 1, or once for each case, whose number from 0 it's given.
#define RUN(test) run_seeds(#test, test, 1)
#define RUN_SEEDS(test, seeds) run_seeds(#test, test, seeds)
#define RUN_CASES(test, cases) run_cases(#test, test, cases)

void fail(const char *file, int line, const char *condition);
void run_seeds(const char *name, void (*test)(void), int seeds);
void run_cases(const char *name, void (*test)(int), int cases);

// Tries the camp as it stands so many times, each with its own seed, and counts those that go wrong.
int failures_in(int trials, bool (*goes_wrong)(void));

// Returns an hour that moves evenly through these, from the first of the trials to the last.
double spread_over(Hours hours);

// Setting up a camp

// The clock starts right, and the oscillator is a steady 37 ppm slow. The sources are right, and take
// just 300 ms each way.
void steady_camp(int source_count, Hours survey);

// The same with three sources, but each trip also queues, and one exchange in five is lost.
void poor_camp(Hours survey);

// The link is down from hour 24, and the terminal connects for so long at `hour`.
void plan_a_connection(double hour, double hours);

// Running the daemon

// Opens the camp, and starts a daemon with no save.
void start(void);

// Stops the daemon without saving, and starts another once any night is over.
Start restart(steerer_Doubt doubt);

// Has the daemon go once round its loop, which may take no time, and checks the rules.
void take_turn(void);

// Takes turns until one ends at or after the hour. Returns the clock's worst error in milliseconds.
double run_until(double hour);

// The same, but the last turn ends at just that hour.
double run_until_exactly(double hour);

// Takes turns until one takes any time.
void run_until_time_passes(void);

void run_and_save_at(double hour);

// Looking at the clock

// How far it's ahead of the true time.
double error_ms(void);

int64_t uncertainty_ns(void);
steerer_Standing standing(int source);

#endif
