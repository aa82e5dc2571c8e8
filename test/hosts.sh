#!/bin/sh
# Builds the library for C, and runs the tests and the demo against it. It runs in the package's folder.
set -eu

stet build --lib c steerer.stet -o dist/c
for program in tests demo; do
  cc -O2 -Wall -Wextra -Werror -iquote dist/c "hosts/c/$program.c" hosts/c/daemon.c hosts/c/camp.c \
    dist/c/libsteerer.a -pthread -lm -o "dist/$program"
  "dist/$program"
done
