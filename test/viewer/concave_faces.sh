# That a concave face is drawn with just its outline.

# Expects the face on all of the vertices $1 to need no copies, and to look like the convex faces after
# them, whichever corner is first.
expect_outline() {
  count=$(shape "$@" | grep -c v)
  pieces=$(shape "$@" | outcome 30)
  expect_equal "$pieces" "$(drawn "$count" "$count")" "$*"
  for first in $(seq "$count"); do
    face=$({ seq "$first" "$count" && seq $((first - 1)); } | tr '\n' ' ')
    expect_equal "$(shape "$1" "$face" | outcome 30)" "$pieces" "f $face"
    expect_equal "$({ echo "s off" && shape "$1" "$face"; } | outcome 180 --groups)" "$pieces" "a flat f $face"
    expect_equal "$(shape "$1" "$face" | sort -s -k 1,1 | outcome 30)" "$pieces" "f $face before its vertices"
  done
}

wall="2 0 0,2 1 0,1 1 0,1 2 0,0 2 0,0 0 0"
expect_outline "$wall" "6 1 2 3" "6 3 4 5"
expect_outline "0 0 0,3 0 0,3 0 -2,2 0 -2,2 0 -1,1 0 -1,1 0 -2,0 0 -2" "1 2 5 6" "2 3 4 5" "1 6 7 8"

# A bad corner is named by its place in a fan, and a concave face doesn't move those after it.
expect_refusal "$(shape "$wall" "5 6 7 8 11 10")" 30 "the index at 8 isn't one of the vertices"
expect_refusal "$(shape "$wall" "5 6 7 8 9 10" "1 2 11")" 30 "the index at 14 isn't one of the vertices"

# All of a concave face's triangles are in its smoothing group, and the next face's are in theirs.
wall_and_floor() {
  printf 'v %s\n' "2 0 0" "2 1 0" "1 1 0" "1 2 0" "0 2 0" "0 0 0" "0 0 -1" "2 0 -1"
  lines "s 1" "f 1 2 3 4 5 6" "$1" "f 1 6 7 8"
}

expect_equal "$(wall_and_floor "s 2" | outcome 170 --groups)" "$(drawn 8 10)" "a wall and a floor in two groups"
expect_equal "$(wall_and_floor "s 1" | outcome 170 --groups)" "$(drawn 8 8)" "a wall and a floor in one group"
