#!/bin/sh
# Runs the C tests that count how often something goes wrong, over hundreds of camps on a poor link. That's
# slow, so this is apart from the other C tests. It runs in the package's folder.
set -eu

stet build --lib c steerer.stet -o dist/odds
cc -O2 -Wall -Wextra -Werror -iquote dist/odds hosts/c/tests.c hosts/c/daemon.c hosts/c/camp.c \
  dist/odds/libsteerer.a -pthread -lm -o dist/odds/tests
dist/odds/tests odds
