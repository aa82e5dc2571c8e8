#!/bin/sh
# Runs the quick C tests and the demo. It runs in the package's folder.
set -eu

hosts/c/build.sh dist/c
dist/c/tests
dist/c/demo
