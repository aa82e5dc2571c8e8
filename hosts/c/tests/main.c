// Runs the quick tests, or with an argument, one of the two slow groups. The odds count how often
// something goes wrong, over hundreds of camps.
#include <string.h>

void run_steering_tests(void);
void run_voting_tests(void);
void run_drift_tests(void);
void run_say_tests(void);
void run_link_tests(void);
void run_restart_tests(void);
void run_limit_tests(void);
void run_steering_odds(void);
void run_voting_odds(void);
void run_say_odds(void);
void run_link_odds(void);
void run_largest_save(void);

int main(int argc, char **argv) {
  if (argc == 1) {
    run_steering_tests();
    run_voting_tests();
    run_drift_tests();
    run_say_tests();
    run_link_tests();
    run_restart_tests();
    run_limit_tests();
  } else if (strcmp(argv[1], "odds") == 0) {
    run_steering_odds();
    run_voting_odds();
    run_say_odds();
    run_link_odds();
  } else if (strcmp(argv[1], "largest") == 0) {
    run_largest_save();
  } else {
    return 2;
  }

  return 0;
}
