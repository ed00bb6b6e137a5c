#!/bin/sh
# Studies 8 dates and 60 beds with one of them selected.
set -eu

out=dist/selection
. test/support/build.sh

run selection_test
