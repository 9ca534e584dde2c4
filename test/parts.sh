#!/bin/sh
# Builds a server in two parts, a program and a shared library, and runs it. It runs in the
# package's folder.
set -eu

dir=dist/parts
stet build --lib c chooser.stet -o $dir

# Builds both parts with these arguments, and runs the program.
run() {
  cxx="c++ -std=c++17 -Wall -Wextra -Werror -I$dir"
  $cxx -fPIC -shared hosts/cpp/part.cpp "$@" -pthread -o $dir/libpart.so
  $cxx hosts/cpp/parts_test.cpp "$@" -L$dir -lpart -pthread -o $dir/parts_test
  LD_LIBRARY_PATH=$dir $dir/parts_test
}

run -O2 $dir/libchooser.a
