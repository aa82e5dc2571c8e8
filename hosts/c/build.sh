#!/bin/sh
# Builds the library for C, and the demo and the C tests against it, in the folder that it's given. Run
# it in the package's folder. The scripts in test/ run side by side, so each gives a folder of its own.
set -eu

folder=$1
build() {
  program=$1
  shift
  cc -O2 -Wall -Wextra -Werror -iquote "$folder" -iquote hosts/c "$@" hosts/c/daemon.c hosts/c/camp.c \
    "$folder/libsteerer.a" -pthread -lm -o "$folder/$program"
}

stet build --lib c steerer.stet -o "$folder"
build demo hosts/c/demo.c
build tests hosts/c/tests/*.c
