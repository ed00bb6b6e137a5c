#!/bin/sh
# Calls the library from several modules of one program. It runs in the package's folder.
set -eu

out=dist/modules
stet build --lib c shade.stet -o $out

compile() {
  c++ -std=c++17 -O2 -Wall -Wextra -Werror -isystem $out "$@" $out/libshade.a -pthread
}

for name in first_library second_library; do
  compile -fPIC -shared -DNAME=$name hosts/cpp/module.cpp -o $out/$name.so
done
compile -fPIC -shared -fvisibility=hidden -DNAME=plug_in hosts/cpp/module.cpp -o $out/plug_in.so
compile hosts/cpp/modules_test.cpp $out/first_library.so $out/second_library.so -ldl -o $out/modules_test
$out/modules_test $out/plug_in.so
