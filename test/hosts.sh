#!/bin/sh
# Runs the C++ programs that call the library.
set -eu

out=dist/test
. test/support/build.sh

# This has shade_use_allocator.
cc -O2 -c $out/shade_rt.c -o $out/shade_rt.o

run interface_test
run one_day_test
run memory_test $out/shade_rt.o
run no_memory_test
run threads_test
run mutex_test
run demo
run scale_test
