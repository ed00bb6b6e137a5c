#!/bin/sh
# Builds the library, and runs the C++ programs that call it. It runs in the package's folder.
set -eu

out=dist/test
stet build --lib c shade.stet -o $out

# Takes a program's name, and any other objects that it needs.
run() {
  name=$1
  shift
  c++ -std=c++17 -O2 -Wall -Wextra -Werror -isystem $out "hosts/cpp/$name.cpp" "$@" \
    $out/libshade.a -pthread -o "$out/$name"
  "$out/$name"
}

# This has shade_use_allocator.
cc -O2 -c $out/shade_rt.c -o $out/shade_rt.o

run interface_test
run one_day_test
run memory_test $out/shade_rt.o
run no_memory_test
run threads_test
run mutex_test
run demo
run scale_test
