# Builds the library in $out, and defines the commands that build a program with it. The scripts in
# test/ run side by side, so each sets its own $out before it reads this. They start in the package's
# folder.
stet build --lib c shade.stet -o $out

# Takes the compiler's other arguments.
compile() {
  c++ -std=c++17 -Wall -Wextra -Werror -isystem $out "$@" $out/libshade.a -pthread
}

# Takes the name of a program in hosts/cpp, and any other objects that it needs.
build() {
  name=$1
  shift
  compile -O2 "hosts/cpp/$name.cpp" "$@" -o "$out/$name"
}

run() {
  build "$@"
  "$out/$1"
}
