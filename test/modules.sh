#!/bin/sh
# Calls the library from several modules of one program. It runs in the package's folder.
set -eu

out=dist/modules
stet build --lib c shade.stet -o $out

compile() {
  c++ -std=c++17 -Wall -Wextra -Werror -isystem $out "$@" $out/libshade.a -pthread
}

# The arguments are the flags for every module. They decide whose inline functions each one calls.
run() {
  for name in first_library second_library; do
    compile "$@" -fPIC -shared -DNAME=$name hosts/cpp/module.cpp -o $out/$name.so
  done
  compile "$@" -fPIC -shared -fvisibility=hidden -DNAME=plug_in hosts/cpp/module.cpp -o $out/plug_in.so
  compile "$@" hosts/cpp/modules_test.cpp $out/first_library.so $out/second_library.so -ldl -o $out/modules_test
  $out/modules_test $out/plug_in.so
}

run -O2
run -O0 -rdynamic
run -O2 -fvisibility=hidden
