#!/bin/sh
# Builds the library, and runs the C++ programs that call it. It runs in the package's folder.
set -eu

stet build --lib c chooser.stet -o dist/c

# Builds hosts/cpp/NAME.cpp as dist/NAME, and runs it.
run() {
  c++ -std=c++17 -O1 -Wall -Wextra -Werror -Idist/c "hosts/cpp/$1.cpp" dist/c/libchooser.a \
    -pthread -o "dist/$1"
  "dist/$1"
}

run conference_test
run server_test
run wobble_test
run scale_test
run demo > dist/demo.txt
diff hosts/cpp/demo.txt dist/demo.txt
