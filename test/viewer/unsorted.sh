# The checks that have no file of their own yet.

# A folder can be opened, but reading it fails.
test "$(viewer . 30 actual.pgm 2>&1)" = "viewer: can't read ." || fail "a failed read is reported"

usage=$(printf 'exit 2\nerror: usage: viewer MODEL.obj CREASE_DEGREES PICTURE.pgm [--groups]')
for option in --group --groupss ""; do
  test "$(outcome 180 "$option" </dev/null)" = "$usage" || fail "the option '$option'"
done

test "$(outcome 180 --groups --groups </dev/null)" = "$usage" || fail "a fifth argument"

square "f 1 2 3 4" >square.obj
cp square.obj a.obj
ln -s a.obj symbolic.pgm
ln a.obj hard.pgm

overwrite=$(printf 'exit 1\nerror: viewer: the picture would overwrite the model')
for picture in a.obj ./a.obj symbolic.pgm hard.pgm; do expect_kept a.obj "$overwrite" a.obj 30 "$picture"; done

expect_kept a.obj "$usage" a.obj 30 --groups
test ! -e ./--groups || fail "an option isn't taken for the picture's name"

for run in first second; do viewer a.obj 30 a.pgm >/dev/null || fail "the $run picture is saved"; done

# No two names for one file get past it, whatever else is wrong. Standard input is the model too.
mkdir folder
ln -s .. folder/up
ln -s ../symbolic.pgm folder/chain
set -- a.obj "$PWD/a.obj" folder/../a.obj folder/up/a.obj symbolic.pgm folder/chain hard.pgm /dev/stdin
for model in "$@"; do
  for picture in "$@"; do
    expect_kept a.obj "$overwrite" "$model" 30 "$picture"
    expect_kept a.obj "$overwrite" "$model" abc "$picture" --groups
  done
done

for picture in -- --group --a.pgm; do
  expect_kept a.obj "$usage" a.obj 30 "$picture"
  expect_kept a.obj "$usage" a.obj 30 "$picture" --groups
  test ! -e "./$picture" || fail "no picture is named $picture"
done

# Any other file may be replaced, even one with the same name and bytes.
ln -s folder/a.obj other.pgm
for picture in folder/a.obj other.pgm -a.pgm a--.pgm ./--a.pgm; do
  cp a.obj "./$picture"
  viewer a.obj 30 "$picture" >/dev/null && cmp -s a.pgm "./$picture" && cmp -s square.obj a.obj ||
    fail "$picture is replaced"
done

for line in "f 1 2" "f 1 99" f; do expect_refusal "$(lines "f 1 2 3 4" "$line")" 30 "bad face: $line"; done

no_faces=$(printf 'exit 1\nerror: viewer: no faces')
test "$(outcome 30 </dev/null)" = "$no_faces" || fail "an empty file"
test "$(square "" | outcome 30)" = "$no_faces" || fail "vertices alone"
test "$(iconv -f UTF-8 -t UTF-16 square.obj | outcome 30)" = "$no_faces" || fail "UTF-16"
test "$(tr '\n' '\r' <square.obj | outcome 30)" = "$no_faces" || fail "only carriage returns"
test "$(outcome abc </dev/null)" = "$(printf 'exit 1\nerror: viewer: bad crease angle: abc')" ||
  fail "an empty file with a bad crease angle"

expect_kept a.obj "$no_faces" a.pgm 30 a.obj

# A face that can't be drawn is never passed over, wherever it is.
for line in f "f # 1 2 3" 'f\' "f 1" "f -1 -2" "f 1/1/1 2/2/2" "f 1 2 # 3" 'f 1 2 \'; do
  for around in '%s\n' '%s\n\nf 1 2 3' 'f 1 2 3\n%s'; do
    expect_refusal "$(printf "$around" "$line")" 30 "bad face: $line"
  done
done

# A file with no face never replaces the picture, whatever it holds instead.
for encoding in UTF-16LE UTF-16BE UTF-32; do iconv -f UTF-8 -t $encoding square.obj >"$encoding.other"; done
for line in "# f 1 2 3" "l 1 2 3" "p 1" "s 1" "F 1 2 3"; do square "$line" >"$line.other"; done
lines "solid a" "facet normal 0 0 1" "outer loop" "vertex 0 0 0" >stl.other
for model in *.other a.pgm; do
  expect_kept a.obj "$no_faces" "$model" 30 a.obj
  expect_kept a.obj "$no_faces" "$model" 180 a.obj --groups
done

# Any other reason comes first.
expect_refusal "v 1" 30 "bad vertex: v 1"
expect_refusal "" 181 "the crease angle isn't from 0 to 180 degrees"

# Expects the face on all of the vertices $1 to need no copies, and to look like the convex faces after
# them, whichever corner is first.
expect_outline() {
  count=$(shape "$@" | grep -c v)
  pieces=$(shape "$@" | outcome 30)
  test "$pieces" = "$(printf '%s\nexit 0\n' "$count vertices became $count" && cksum <actual.pgm)" || fail "$*"
  for first in $(seq "$count"); do
    face=$({ seq "$first" "$count" && seq $((first - 1)); } | tr '\n' ' ')
    test "$(shape "$1" "$face" | outcome 30)" = "$pieces" || fail "f $face"
    test "$({ echo "s off" && shape "$1" "$face"; } | outcome 180 --groups)" = "$pieces" || fail "a flat f $face"
    test "$(shape "$1" "$face" | sort -s -k 1,1 | outcome 30)" = "$pieces" || fail "f $face before its vertices"
  done
}

wall="2 0 0,2 1 0,1 1 0,1 2 0,0 2 0,0 0 0"
expect_outline "$wall" "6 1 2 3" "6 3 4 5"
expect_outline "0 0 0,3 0 0,3 0 -2,2 0 -2,2 0 -1,1 0 -1,1 0 -2,0 0 -2" "1 2 5 6" "2 3 4 5" "1 6 7 8"

# A bad corner is named by its place in a fan, and a concave face doesn't move those after it.
expect_refusal "$(shape "$wall" "5 6 7 8 11 10")" 30 "the index at 8 isn't one of the vertices"
expect_refusal "$(shape "$wall" "5 6 7 8 9 10" "1 2 11")" 30 "the index at 14 isn't one of the vertices"
