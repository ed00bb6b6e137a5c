#!/bin/sh
# Drags across a season of 12 dates, and across one with every date.
set -eu

out=dist/season
. test/support/build.sh

build season_test

# The arguments are the numbers of dates and beds.
$out/season_test 12 100
$out/season_test 366 2
