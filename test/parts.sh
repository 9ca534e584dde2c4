#!/bin/sh
# Builds a server in two parts, a program and a shared library, and runs it. It runs in the
# package's folder.
set -eu

dir=dist/parts
stet build --lib c chooser.stet -o $dir
stet build --lib c --shared chooser.stet -o $dir/shared

# Builds both parts with these arguments, and runs the program.
run() {
  cxx="c++ -std=c++17 -Wall -Wextra -Werror -Ihosts/cpp"
  $cxx -fPIC -shared hosts/cpp/tests/part.cpp "$@" -pthread -o $dir/libpart.so
  $cxx hosts/cpp/tests/parts_test.cpp "$@" -L$dir -lpart -pthread -o $dir/parts_test
  LD_LIBRARY_PATH=$dir:$dir/shared $dir/parts_test
}

# The flags decide which of the class's methods a part has to itself, and which the parts share.
run -O2 -I$dir $dir/libchooser.a
run -O0 -I$dir $dir/libchooser.a
run -O0 -fvisibility=hidden -I$dir $dir/libchooser.a
run -O2 -I$dir/shared -L$dir/shared -lchooser
