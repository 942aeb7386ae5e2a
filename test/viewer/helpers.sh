# What more than one subject uses. None of these needs a file or a variable that a subject has made.

# ---- Reporting ----

fail() { printf 'failed: %s: %s\n' "$subject" "$1" | tee -a "$failures"; }

# Fails with the words $3 unless $1 and $2 are the same.
expect_equal() { test "$1" = "$2" || fail "$3"; }

# ---- Models, which are printed ----

lines() { printf '%s\n' "$@"; }

# The corners of a square, and then the line $1.
square() {
  printf 'v %s\n' "0 0 0" "1 0 0" "1 1 0" "0 1 0"
  lines "$1"
}

# A cube, with the lines $1, $2 and $3 before its first, third and last faces.
cube() {
  printf 'v %s\n' "0 0 0" "1 0 0" "1 1 0" "0 1 0" "0 0 1" "1 0 1" "1 1 1" "0 1 1"
  lines "$1" "f 1 4 3 2" "f 5 6 7 8" "$2" "f 1 2 6 5" "f 2 3 7 6" "f 3 4 8 7" "$3" "f 4 1 5 8"
}

# The vertices $1, which have commas between them, and then a face for each other argument.
shape() {
  lines "$1" | tr , '\n' | sed 's/^/v /'
  shift
  printf 'f %s\n' "$@"
}

# ---- Outcomes ----

# Runs the viewer with these arguments, and prints its words, its exit code and its errors.
report() {
  viewer "$@" 2>errors && echo "exit 0" || echo "exit $?"
  sed 's/^/error: /' errors
}

# Prints all that the viewer does with the model on standard input, at a crease angle of $1 and with
# any options that follow. That's its report, and the checksum of any picture.
outcome() {
  degrees=$1
  shift
  rm -f actual.pgm
  report /dev/stdin "$degrees" actual.pgm "$@"
  if test -e actual.pgm; then cksum <actual.pgm; fi
}

# The outcome that the last run should have had, if $1 vertices became $2 and it saved a picture.
drawn() {
  lines "$1 vertices became $2" "exit 0"
  cksum <actual.pgm || echo "a picture"
}

# The outcome of a run that's refused with the error $1.
refused() { lines "exit 1" "error: viewer: $1"; }

# ---- Checks ----

# Expects the square's corners and the lines $1, at a crease angle of $2, to give just the error $3.
expect_refusal() { expect_equal "$(square "$1" | outcome "$2")" "$(refused "$3")" "$3"; }

# Expects the square's corners and the lines $1, at a crease angle of $2, to draw its first three.
expect_triangle() {
  expect_equal "$(square "$1" | outcome "$2")" "$(square "f 1 2 3" | outcome 30)" "'$1' at $2 degrees"
}

# Expects the square's corners and the lines $1 to draw all of it, with either kind of line end.
expect_square() {
  whole=$(square "f 1 2 3 4" | outcome 30)
  for return in "" '\r'; do
    expect_equal "$(square "$1" | awk "{ print \$0 \"$return\" }" | outcome 30)" "$whole" "'$1$return'"
  done
}

# Expects the square to be drawn if its face is broken by $1, at any one of its spaces, after its end,
# or at all of those. printf expands the escapes in $1.
expect_break_anywhere() {
  breaker=$1
  for face in 'f%b1%b2%b3%b4%b' 'f%b1/1%b2//2%b-2/3/3%b-1/%b'; do
    for at in 1 2 3 4 5 '*'; do
      set --
      for space in 1 2 3 4 5; do
        case $space in $at) set -- "$@" "$breaker" ;; *) set -- "$@" " " ;; esac
      done

      expect_square "$(printf "$face" "$@")"
    done
  done
}

# Expects the arguments after $2 to give just the report $2, and to leave the file $1 as it was. That
# file is standard input too.
expect_kept() {
  kept=$1
  expected=$2
  shift 2
  cp "$kept" backup
  test "$(report "$@" <"$kept")" = "$expected" && cmp -s backup "$kept" || fail "viewer $*"
  cp backup "$kept"
}

# Expects the model $1 to be refused for having no faces, and to leave an earlier picture as it was.
expect_no_faces() {
  echo "an earlier picture" >earlier.pgm
  expect_kept earlier.pgm "$(refused "no faces")" "$1" 30 earlier.pgm
  expect_kept earlier.pgm "$(refused "no faces")" "$1" 180 earlier.pgm --groups
}
