#!/bin/sh
# Builds the library, and runs the C++ programs that call it. It runs in the package's folder.
set -eu

out=dist/test
stet build --lib c shade.stet -o $out

run() {
  c++ -std=c++17 -O2 -Wall -Wextra -Werror -isystem $out "hosts/cpp/$1.cpp" $out/libshade.a \
    -pthread -o "$out/$1"
  "$out/$1"
}

run interface_test
run threads_test
run demo
run scale_test
