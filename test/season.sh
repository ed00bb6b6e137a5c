#!/bin/sh
# Drags across a season of 12 dates, and across one with every date. It runs in the package's folder.
set -eu

out=dist/season
stet build --lib c shade.stet -o $out
c++ -std=c++17 -O2 -Wall -Wextra -Werror -isystem $out hosts/cpp/season_test.cpp $out/libshade.a \
  -pthread -o $out/season_test

# The arguments are the numbers of dates and beds.
$out/season_test 12 100
$out/season_test 366 2
