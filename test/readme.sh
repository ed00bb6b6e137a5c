#!/bin/sh
# Checks that README.md's first example is hosts/cpp/example.cpp, and prints what README.md says.
set -eu

out=dist/readme
. test/support/build.sh

awk '/^```$/ { exit } is_inside { print } /^```cpp$/ { is_inside = 1 }' README.md | diff - hosts/cpp/example.cpp
printed=$(run example)
test "$printed" = "660 minutes of sun"
grep -qF "It prints \`$printed\`" README.md
