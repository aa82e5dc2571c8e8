#!/bin/sh
# Saves and restores 256 sources that have each replied 100 times. Taking in those replies is slow, so
# this is apart from the other C tests. It runs in the package's folder.
set -eu

hosts/c/build.sh dist/largest
dist/largest/tests largest
