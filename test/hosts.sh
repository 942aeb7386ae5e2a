#!/bin/sh
# Builds the library and its C++ callers, and runs them. The viewer is left to viewer.sh. It runs in
# the package's folder.
set -eu

stet build --lib c creases.stet -o dist/c

compile() {
  c++ -std=c++20 -O2 -Wall -Wextra -Werror -Idist/c "hosts/cpp/$1.cpp" dist/c/libcreases.a -pthread -o "dist/$1"
}

compile tests
dist/tests

compile large
dist/large

compile outline_tests
dist/outline_tests
