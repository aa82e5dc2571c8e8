#!/bin/sh
# Runs the C tests that count how often something goes wrong, over hundreds of camps on a poor link. That's
# slow, so this is apart from the other C tests. It runs in the package's folder.
set -eu

hosts/c/build.sh dist/odds
dist/odds/tests odds
