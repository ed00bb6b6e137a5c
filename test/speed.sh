#!/bin/sh
# Compares the library's speed in gardens that should cost the same.
set -eu

out=dist/speed
. test/support/build.sh

run drag_speed_test
run dates_speed_test
