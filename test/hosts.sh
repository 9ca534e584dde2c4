#!/bin/sh
# Builds the library, and runs the C++ programs that call it. It runs in the package's folder.
set -eu

stet build --lib c chooser.stet -o dist/c

# Builds hosts/cpp/NAME.cpp as dist/NAME, with any further flags.
build() {
  name=$1
  shift
  c++ -std=c++17 -Wall -Wextra -Werror "$@" -Idist/c "hosts/cpp/$name.cpp" dist/c/libchooser.a \
    -pthread -o "dist/$name"
}

build conference_test
dist/conference_test
