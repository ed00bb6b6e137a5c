#!/bin/sh
# Studies 8 dates and 60 beds with one of them selected. It runs in the package's folder.
set -eu

out=dist/selection
stet build --lib c shade.stet -o $out
c++ -std=c++17 -O2 -Wall -Wextra -Werror -isystem $out hosts/cpp/season_test.cpp $out/libshade.a \
  -pthread -o $out/season_test

$out/season_test select 8 60
