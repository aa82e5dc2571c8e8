#!/bin/sh
# Saves and restores 256 sources that have each replied 100 times. Taking in those replies is slow, so
# this is apart from the other C tests. It runs in the package's folder.
set -eu

stet build --lib c steerer.stet -o dist/largest
cc -O2 -Wall -Wextra -Werror -iquote dist/largest hosts/c/tests.c hosts/c/daemon.c hosts/c/camp.c \
  dist/largest/libsteerer.a -pthread -lm -o dist/largest/tests
dist/largest/tests largest
