#!/bin/sh
# Builds the viewer, and runs the checks in test/viewer/, which has a file for each subject. To run
# only some, name them, as in `test/viewer.sh drawing timing`. It runs in the package's folder.
set -eu

test $# -gt 0 || set -- $(ls test/viewer | sed '/^helpers\.sh$/d; s/\.sh$//')

work=$(mktemp -d)
trap 'rm -rf "$work"' EXIT

mkdir "$work/bin"
stet build --lib c creases.stet -o "$work/c"
c++ -std=c++20 -O2 -Wall -Wextra -Werror -I"$work/c" hosts/cpp/viewer.cpp "$work/c/libcreases.a" -pthread -o "$work/bin/viewer"

# Each subject gets a shell and an empty folder of its own, so it can't lean on what another left.
export PATH="$work/bin:$PATH" package="$PWD" failures="$work/failures" subject
for subject in "$@"; do
  mkdir "$work/$subject"
  (cd "$work/$subject" && sh -eu -c '. "$package/test/viewer/helpers.sh"; . "$package/test/viewer/$subject.sh"') ||
    echo "failed: $subject stopped early" | tee -a "$failures"
done

test ! -e "$failures"
