# The checks that have no file of their own yet.

# A folder can be opened, but reading it fails.
test "$(viewer . 30 actual.pgm 2>&1)" = "viewer: can't read ." || fail "a failed read is reported"

triangle=$(square "f 1 2 3" | outcome 30)

mark=$(printf '\357\273\277')
test "$({ printf %s "$mark" && square "f 1 2 3"; } | outcome 30)" = "$triangle" || fail "a byte order mark"

# A mark changes nothing, whatever comes after it. That includes a file that already has one.
for first in "v 2 0 1" " v 2 0 1" "$(printf 'v 2 0 1\r')" "${mark}v 2 0 1" "v 2" "f 1 3 4" "f x" "# v 2 0 1" ""; do
  for rest in "" "$(echo && square "f 1 2 3")" "$(echo && square "f 2 3 5")"; do
    test "$(printf %s "$mark$first$rest" | outcome 30)" = "$(printf %s "$first$rest" | outcome 30)" ||
      fail "a byte order mark before '$first'"
  done
done

for line in "f 1 2 x" "f 1 2 3x" "f 1 2 99999999999"; do expect_refusal "$line" 30 "bad face: $line"; done
for line in "f 1/1/1 2//2 3/3" "f -4 -3 -2"; do expect_triangle "$line" 30; done
for angle in abc 30x; do expect_refusal "f 1 2 3" "$angle" "bad crease angle: $angle"; done

# Wherever the viewer reads a number, all of it has to be one that fits.
for bad in x - + --1 +-1 x1 1x 1- 1,5 1.5.5 1e 1e99; do
  for numbers in "$bad 2 3" "1 $bad 3" "1 2 $bad"; do
    expect_refusal "f $numbers" 30 "bad face: f $numbers"
    expect_refusal "v $numbers" 30 "bad vertex: v $numbers"
  done

  expect_refusal "f 1 2 3" "$bad" "bad crease angle: $bad"
done

for bad in "" 3x 3.5 3e0 0x3 2147483648 -2147483649 4294967299 99999999999999999999999; do
  for line in "f $bad/1" "f 1 2 $bad//1" "f 1 2 3 $bad/1/1 # a comment"; do
    expect_refusal "$line" 30 "bad face: $line"
  done
done

for angle in "" "30 " "30 40"; do expect_refusal "f 1 2 3" "$angle" "bad crease angle: $angle"; done

# Good numbers can be written in several ways, and the library says if they're out of range.
for line in "f +1 02 -2/x" "f 1 2 3#x" "$(printf 'f 1\t2 3\r')"; do expect_triangle "$line" 30; done
for angle in +30 30.5 3e1 .5; do expect_triangle "f 1 2 3" "$angle"; done
for line in "v +1. .5 -1e-3" "v 1 2 3 0.5 0.5 0.5" "v 1 2 3#x" "$(printf 'v 1\t2 3\r')"; do
  { square "$line" && echo "f 1 2 3"; } | outcome 30 | grep -x "5 vertices became 5" >/dev/null || fail "$line"
done

expect_refusal "f 1 2 3" 181 "the crease angle isn't from 0 to 180 degrees"
for number in 0 5 -5 2147483647 -2147483648; do
  expect_refusal "f 1 2 $number" 30 "the index at 2 isn't one of the vertices"
done

melted=$(cube "" "" "" | outcome 180)
test "$melted" = "$(printf '8 vertices became 8\nexit 0\n' && cksum <actual.pgm)" || fail "a cube is drawn"
test "$(cube "" "" "" | outcome 180 --groups)" = "$melted" || fail "a cube with no s lines"
faceted=$(cube "" "" "" | outcome 30)
test "$(cube "s off" "" "" | outcome 180 --groups)" = "$faceted" || fail "only the right-hand view has groups"
test "$(cube "s 1" "" "" | outcome 30 --groups)" = "$faceted" || fail "the angle still counts with groups"
test "$({ echo "${mark}s off" && cube "" "" ""; } | outcome 180 --groups)" = "$faceted" || fail "a mark before s"

# Expects the cube with the lines $2, $3 and $4 to get $1 vertices, but only if it's given the option.
expect_vertices() {
  cube "$2" "$3" "$4" | outcome 180 --groups | grep -x "8 vertices became $1" >/dev/null || fail "$*"
  test "$(cube "$2" "$3" "$4" | outcome 180)" = "$melted" || fail "$* without --groups"
}

for line in "s off" "s 0" "s 000"; do expect_vertices 24 "$line" "" ""; done
expect_vertices 16 "s off" "s 1 # sides" ""
for line in "s 1" "s on" "s 0" "s 2" "s 4294967295"; do expect_vertices 12 "" "" "$line"; done
for line in "s 1" "s 000000000001" " s 1#x" "$(printf 's\t1\r')"; do expect_vertices 8 "s on" "" "$line"; done

# The values are numbers and not masks, and a group can be taken up again.
expect_vertices 12 "s 1" "" "s 3"
expect_vertices 16 "s 7" "s 8" "s 7"
expect_vertices 20 "s 7" "s 8" "s 9"

for line in "s x" "s" "s -1" "s 2x" "s 1 2" "s 4294967296" "s +1" "s -0" "s 1.0" "s 0x1" "s OFF" "s on off" \
  "s # 1" "s 18446744073709551617"; do
  test "$(cube "" "$line" "" | outcome 180 --groups)" = "$(printf 'exit 1\nerror: viewer: bad smoothing group: %s' "$line")" ||
    fail "'$line' is refused"
  test "$(cube "" "$line" "" | outcome 180)" = "$melted" || fail "'$line' is ignored without --groups"
done

usage=$(printf 'exit 2\nerror: usage: viewer MODEL.obj CREASE_DEGREES PICTURE.pgm [--groups]')
for option in --group --groupss ""; do
  test "$(outcome 180 "$option" </dev/null)" = "$usage" || fail "the option '$option'"
done

test "$(outcome 180 --groups --groups </dev/null)" = "$usage" || fail "a fifth argument"

square "f 1 2 3 4" >square.obj
cp square.obj a.obj
ln -s a.obj symbolic.pgm
ln a.obj hard.pgm

overwrite=$(printf 'exit 1\nerror: viewer: the picture would overwrite the model')
for picture in a.obj ./a.obj symbolic.pgm hard.pgm; do expect_kept a.obj "$overwrite" a.obj 30 "$picture"; done

expect_kept a.obj "$usage" a.obj 30 --groups
test ! -e ./--groups || fail "an option isn't taken for the picture's name"

for run in first second; do viewer a.obj 30 a.pgm >/dev/null || fail "the $run picture is saved"; done

# No two names for one file get past it, whatever else is wrong. Standard input is the model too.
mkdir folder
ln -s .. folder/up
ln -s ../symbolic.pgm folder/chain
set -- a.obj "$PWD/a.obj" folder/../a.obj folder/up/a.obj symbolic.pgm folder/chain hard.pgm /dev/stdin
for model in "$@"; do
  for picture in "$@"; do
    expect_kept a.obj "$overwrite" "$model" 30 "$picture"
    expect_kept a.obj "$overwrite" "$model" abc "$picture" --groups
  done
done

for picture in -- --group --a.pgm; do
  expect_kept a.obj "$usage" a.obj 30 "$picture"
  expect_kept a.obj "$usage" a.obj 30 "$picture" --groups
  test ! -e "./$picture" || fail "no picture is named $picture"
done

# Any other file may be replaced, even one with the same name and bytes.
ln -s folder/a.obj other.pgm
for picture in folder/a.obj other.pgm -a.pgm a--.pgm ./--a.pgm; do
  cp a.obj "./$picture"
  viewer a.obj 30 "$picture" >/dev/null && cmp -s a.pgm "./$picture" && cmp -s square.obj a.obj ||
    fail "$picture is replaced"
done

# Prints two files of a triangle each, joined, with $1 at the start of each.
joined() {
  printf '%s\n' "${1}v 0 0 0" "v 1 0 0" "v 0 1 0" "f -3 -2 -1" "${1}v 2 0 0" "v 3 0 0" "v 2 1 0" "f -3 -2 -1"
}

pair=$(joined "" | outcome 30)
test "$pair" = "$(printf '6 vertices became 6\nexit 0\n' && cksum <actual.pgm)" || fail "two triangles are drawn"
test "$(joined "$mark" | outcome 30)" = "$pair" || fail "joined files"

# Marks change nothing at the start of any line, good or bad.
for last in "s 2" "" "v 2" "f x" "s x"; do
  cube "s off" "s 1" "$last" >model.obj
  unmarked=$(outcome 180 --groups <model.obj)
  for line in $(seq 17); do
    test "$(sed "${line}s/^/$mark/" model.obj | outcome 180 --groups)" = "$unmarked" ||
      fail "a mark on line $line, with '$last'"
  done

  test "$(sed "s/^/$mark$mark/" model.obj | outcome 180 --groups)" = "$unmarked" ||
    fail "two marks on every line, with '$last'"
done

expect_square "$(lines 'f 1/1 2/2 3/3\' 4/4)"
expect_square "$(lines 'f 1 2 \' '3\' 4)"
expect_square "$(lines 'f 1 2 3 \ # more' 4)"
expect_square 'f 1 2 3 4 \'
for line in '# models\' 'g a\'; do expect_square "$(lines "$line" "f 1 2 3 4")"; done
expect_refusal "$(lines 'f 1 2 \' x)" 30 'bad face: f 1 2 \'

# A face can be broken at any of its spaces, or after its end, however the break is written.
for break in '\\\n' ' \\\n ' '\\ \t\n' '\\#x\n' '\\ # x\\\n' '\\\n\\\n' '\\\n'"$mark"; do
  for face in 'f%b1%b2%b3%b4%b' 'f%b1/1%b2//2%b-2/3/3%b-1/%b'; do
    for at in 1 2 3 4 5 '*'; do
      set --
      for space in 1 2 3 4 5; do
        case $space in $at) set -- "$@" "$break" ;; *) set -- "$@" " " ;; esac
      done

      expect_square "$(printf "$face" "$@")"
    done
  done
done

# It takes just the next line, whatever that holds. A backslash anywhere else continues nothing.
for line in "" "# 4"; do expect_triangle "$(lines 'f 1 2 3 \' "$line" 4)" 30; done
for line in "v 1 1 1" "f 1 3 4"; do expect_refusal "$(lines 'f 1 2 3 \' "$line")" 30 'bad face: f 1 2 3 \'; done
for line in 'f 1 2 3 # \' 'f 1 2/2\ 3'; do expect_triangle "$(lines "$line" 4)" 30; done
for line in '\' 'vn 0 0 1 \' 'fo\' 's 1 \'; do expect_square "$(lines "$line" "f 1 2 3 4")"; done
expect_refusal "$(lines 'v 1 2 \' 3)" 30 'bad vertex: v 1 2 \'
expect_refusal "$(lines 'v 1 2 3\' "f 1 2 3")" 30 'bad vertex: v 1 2 3\'
expect_refusal "$(lines 'f 1 2 3 \\' 4)" 30 'bad face: f 1 2 3 \\'

for line in "f 1 2" "f 1 99" f; do expect_refusal "$(lines "f 1 2 3 4" "$line")" 30 "bad face: $line"; done

no_faces=$(printf 'exit 1\nerror: viewer: no faces')
test "$(outcome 30 </dev/null)" = "$no_faces" || fail "an empty file"
test "$(square "" | outcome 30)" = "$no_faces" || fail "vertices alone"
test "$(iconv -f UTF-8 -t UTF-16 square.obj | outcome 30)" = "$no_faces" || fail "UTF-16"
test "$(tr '\n' '\r' <square.obj | outcome 30)" = "$no_faces" || fail "only carriage returns"
test "$(outcome abc </dev/null)" = "$(printf 'exit 1\nerror: viewer: bad crease angle: abc')" ||
  fail "an empty file with a bad crease angle"

expect_kept a.obj "$no_faces" a.pgm 30 a.obj

# A face that can't be drawn is never passed over, wherever it is.
for line in f "f # 1 2 3" 'f\' "f 1" "f -1 -2" "f 1/1/1 2/2/2" "f 1 2 # 3" 'f 1 2 \'; do
  for around in '%s\n' '%s\n\nf 1 2 3' 'f 1 2 3\n%s'; do
    expect_refusal "$(printf "$around" "$line")" 30 "bad face: $line"
  done
done

# A file with no face never replaces the picture, whatever it holds instead.
for encoding in UTF-16LE UTF-16BE UTF-32; do iconv -f UTF-8 -t $encoding square.obj >"$encoding.other"; done
for line in "# f 1 2 3" "l 1 2 3" "p 1" "s 1" "F 1 2 3"; do square "$line" >"$line.other"; done
lines "solid a" "facet normal 0 0 1" "outer loop" "vertex 0 0 0" >stl.other
lines "$mark" >mark.other
for model in *.other a.pgm; do
  expect_kept a.obj "$no_faces" "$model" 30 a.obj
  expect_kept a.obj "$no_faces" "$model" 180 a.obj --groups
done

# Any other reason comes first.
expect_refusal "v 1" 30 "bad vertex: v 1"
expect_refusal "" 181 "the crease angle isn't from 0 to 180 degrees"

# Expects the face on all of the vertices $1 to need no copies, and to look like the convex faces after
# them, whichever corner is first.
expect_outline() {
  count=$(shape "$@" | grep -c v)
  pieces=$(shape "$@" | outcome 30)
  test "$pieces" = "$(printf '%s\nexit 0\n' "$count vertices became $count" && cksum <actual.pgm)" || fail "$*"
  for first in $(seq "$count"); do
    face=$({ seq "$first" "$count" && seq $((first - 1)); } | tr '\n' ' ')
    test "$(shape "$1" "$face" | outcome 30)" = "$pieces" || fail "f $face"
    test "$({ echo "s off" && shape "$1" "$face"; } | outcome 180 --groups)" = "$pieces" || fail "a flat f $face"
    test "$(shape "$1" "$face" | sort -s -k 1,1 | outcome 30)" = "$pieces" || fail "f $face before its vertices"
  done
}

wall="2 0 0,2 1 0,1 1 0,1 2 0,0 2 0,0 0 0"
expect_outline "$wall" "6 1 2 3" "6 3 4 5"
expect_outline "0 0 0,3 0 0,3 0 -2,2 0 -2,2 0 -1,1 0 -1,1 0 -2,0 0 -2" "1 2 5 6" "2 3 4 5" "1 6 7 8"

# A bad corner is named by its place in a fan, and a concave face doesn't move those after it.
expect_refusal "$(shape "$wall" "5 6 7 8 11 10")" 30 "the index at 8 isn't one of the vertices"
expect_refusal "$(shape "$wall" "5 6 7 8 9 10" "1 2 11")" 30 "the index at 14 isn't one of the vertices"
