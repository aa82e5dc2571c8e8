#!/bin/sh
# Runs README.md's commands for building the library and the demo, in a fresh copy of the package. The
# other scripts only use `stet build`, which allows things that a release refuses, such as saved types
# that `stet accept` hasn't recorded. It runs in the package's folder, and is quick after `stet prove`.
set -eu

commands=$(sed -n '/^## Build it/,/^## Call it/s/^    //p' README.md)
copy=$(mktemp -d)
trap 'rm -rf "$copy"' EXIT
for file in *; do
  case $file in dist | out | tmp) ;; *) cp -R "$file" "$copy" ;; esac
done

cd "$copy"
sh -exc "$commands" > printed || { cat printed; exit 1; }

# This is the demo's last line.
grep '^Requests: ' printed
