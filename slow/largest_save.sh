#!/bin/sh
# Saves and restores 256 sources that have each replied 100 times. Taking in those replies needs about
# a minute, so the gate doesn't run this. Run it in the package's folder.
set -eu

stet build --lib c steerer.stet -o dist/c
cc -O2 -Wall -Wextra -Werror -iquote dist/c hosts/c/tests.c hosts/c/daemon.c hosts/c/camp.c \
  dist/c/libsteerer.a -pthread -lm -o dist/tests
dist/tests slow
