#!/bin/sh
# Studies 8 dates and 60 beds with one of them selected. It runs in the package's folder.
set -eu

out=dist/selection
stet build --lib c shade.stet -o $out
c++ -std=c++17 -O2 -Wall -Wextra -Werror -isystem $out hosts/cpp/selection_test.cpp $out/libshade.a \
  -pthread -o $out/selection_test

$out/selection_test
