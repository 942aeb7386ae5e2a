#!/bin/sh
# Saves README.md's first C++ program in a fresh copy of the library, runs the commands that are shown,
# and checks that it prints what README.md says. It runs in the package's folder.
set -eu

work=$(mktemp -d)
trap 'rm -rf "$work"' EXIT
cp -R README.md ./*.stet src proofs "$work"
cd "$work"

# Prints README.md's first block of code in the language $1.
first_block() { awk -v fence="\`\`\`$1" 'inside && /^```/ { exit } inside { print } $0 == fence { inside = 1 }' README.md; }

first_block cpp >"$(sed -n 's/^Save this program as \([^ ,]*\).*/\1/p' README.md)"

# The last command runs the program, and the others build it.
sh -ec "$(first_block sh | sed '$d')"
sh -ec "$(first_block sh | tail -n 1)" >printed

test -s printed
first_block text | diff - printed
