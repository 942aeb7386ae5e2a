# That a UTF-8 byte order mark at the start of a line changes nothing.

mark=$(printf '\357\273\277')

# Prints two files of a triangle each, joined, with $1 at the start of each.
joined() {
  lines "${1}v 0 0 0" "v 1 0 0" "v 0 1 0" "f -3 -2 -1" "${1}v 2 0 0" "v 3 0 0" "v 2 1 0" "f -3 -2 -1"
}

expect_equal "$({ printf %s "$mark" && square "f 1 2 3"; } | outcome 30)" "$(square "f 1 2 3" | outcome 30)" "a triangle"
expect_equal "$({ echo "${mark}s off" && cube "" "" ""; } | outcome 180 --groups)" "$(cube "" "" "" | outcome 30)" \
  "a mark before s"

pair=$(joined "" | outcome 30)
expect_equal "$pair" "$(drawn 6 6)" "two triangles are drawn"
expect_equal "$(joined "$mark" | outcome 30)" "$pair" "joined files"

# A file may begin with one, whatever comes after it. That includes a file that already has one.
for first in "v 2 0 1" " v 2 0 1" "$(printf 'v 2 0 1\r')" "${mark}v 2 0 1" "v 2" "f 1 3 4" "f x" "# v 2 0 1" ""; do
  for rest in "" "$(echo && square "f 1 2 3")" "$(echo && square "f 2 3 5")"; do
    expect_equal "$(printf %s "$mark$first$rest" | outcome 30)" "$(printf %s "$first$rest" | outcome 30)" \
      "a mark before '$first'"
  done
done

# So may any line, good or bad.
for last in "s 2" "" "v 2" "f x" "s x"; do
  cube "s off" "s 1" "$last" >model.obj
  unmarked=$(outcome 180 --groups <model.obj)
  for line in $(seq 17); do
    expect_equal "$(sed "${line}s/^/$mark/" model.obj | outcome 180 --groups)" "$unmarked" \
      "a mark on line $line, with '$last'"
  done

  expect_equal "$(sed "s/^/$mark$mark/" model.obj | outcome 180 --groups)" "$unmarked" \
    "two marks on every line, with '$last'"
done

# So may the rest of a face that's continued.
expect_break_anywhere '\\\n'"$mark"

# A mark alone is a file with no faces.
lines "$mark" >mark.obj
expect_no_faces mark.obj
