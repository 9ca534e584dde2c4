#!/bin/sh
# Builds the library, and runs the C++ programs that call it. It runs in the package's folder.
set -eu

stet build --lib c chooser.stet -o dist/c

# Builds a program from one file, and runs it.
run() {
  program=dist/$(basename "$1" .cpp)
  c++ -std=c++17 -O1 -Wall -Wextra -Werror -Idist/c -Ihosts/cpp "$1" dist/c/libchooser.a \
    -pthread -o "$program"
  "$program"
}

run hosts/cpp/tests/conference_test.cpp
run hosts/cpp/tests/server_test.cpp
run hosts/cpp/tests/wobble_test.cpp
run hosts/cpp/tests/scale_test.cpp
run hosts/cpp/demo/demo.cpp > dist/demo.txt
diff hosts/cpp/demo/demo.txt dist/demo.txt

# Prints README.md's block in this language.
readme_block() { sed -n "/^\`\`\`$1\$/,/^\`\`\`\$/p" README.md | sed '1d;$d'; }

run hosts/cpp/demo/example.cpp > dist/example.txt
readme_block cpp | diff - hosts/cpp/demo/example.cpp
readme_block text | diff - dist/example.txt
