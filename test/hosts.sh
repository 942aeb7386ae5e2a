#!/bin/sh
# Builds the library and its C++ callers, and runs them. It runs in the package's folder.
set -eu

stet build --lib c creases.stet -o dist/c

compile() {
  c++ -std=c++20 -O2 -Wall -Wextra -Werror -Idist/c "hosts/cpp/$1.cpp" dist/c/libcreases.a -pthread -o "dist/$1"
}

compile tests
dist/tests

compile large
dist/large

compile outlines
dist/outlines

# Each of the head's 12 vertices is in three flat faces, and each on the bevel's 2 rims is in two.
compile viewer
test "$(dist/viewer hosts/cpp/bolt.obj 30 dist/bolt.pgm)" = "66 vertices became 126"
