#!/bin/sh
# Compares the library's speed in gardens that should cost the same. It runs in the package's folder.
set -eu

out=dist/speed
stet build --lib c shade.stet -o $out

run() {
  c++ -std=c++17 -O2 -Wall -Wextra -Werror -isystem $out "hosts/cpp/$1.cpp" $out/libshade.a -pthread -o "$out/$1"
  "$out/$1"
}

run drag_speed_test
run dates_speed_test
