#!/bin/sh
# Runs README.md's commands for building the library and the demo, in a fresh copy of the package, and
# checks that the demo prints what README.md shows. The other scripts only use `stet build`, which allows
# things that a release refuses, such as saved types that `stet accept` hasn't recorded. It runs in the
# package's folder, and is quick after `stet prove`.
set -eu

commands=$(sed -n '/^## Build it/,/^```/s/^    //p' README.md)
copy=$(mktemp -d)
trap 'rm -rf "$copy"' EXIT
for file in *; do
  case $file in dist | out | tmp) ;; *) cp -R "$file" "$copy" ;; esac
done

cd "$copy"
sh -exc "$commands" > printed || { cat printed; exit 1; }

block() { sed -n "/^\`\`\`$1\$/,/^\`\`\`\$/p" README.md | sed '1d;$d'; }

# The release prints its own lines first.
block text > shown
sed -n '/^The daemon starts afresh/,$p' printed | diff shown -
grep '^Requests: ' printed

# README.md's daemon never ends, so it's only built.
block c > whole_daemon.c
cc -Wall -Wextra -Werror -iquote out -iquote hosts/c whole_daemon.c hosts/c/daemon.c hosts/c/camp.c out/libsteerer.a \
  -pthread -lm -o out/whole_daemon
