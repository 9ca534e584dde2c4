#!/bin/sh
# Checks what the C++ class does when memory runs out. It runs in the package's folder.
set -eu

dir=dist/memory
stet build --lib c chooser.stet -o $dir
c++ -std=c++17 -O1 -Wall -Wextra -Werror -I$dir -Ihosts/cpp hosts/cpp/tests/memory_test.cpp \
  $dir/libchooser.a -pthread -Wl,--wrap=malloc,--wrap=calloc,--wrap=realloc -o $dir/memory_test
$dir/memory_test
