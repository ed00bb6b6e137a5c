#!/bin/sh
# Calls the library from several modules of one program.
set -eu

out=dist/modules
. test/support/build.sh

# The arguments are the flags for every module. They decide whose inline functions each one calls.
run_with_flags() {
  for name in first_library second_library; do
    compile "$@" -fPIC -shared -DNAME=$name hosts/cpp/module.cpp -o $out/$name.so
  done
  compile "$@" -fPIC -shared -fvisibility=hidden -DNAME=plug_in hosts/cpp/module.cpp -o $out/plug_in.so
  compile "$@" hosts/cpp/modules_test.cpp $out/first_library.so $out/second_library.so -ldl -o $out/modules_test
  $out/modules_test $out/plug_in.so
}

run_with_flags -O2
run_with_flags -O0 -rdynamic
run_with_flags -O2 -fvisibility=hidden
