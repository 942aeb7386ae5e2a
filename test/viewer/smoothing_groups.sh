# The file's s lines, with --groups and without it.

melted=$(cube "" "" "" | outcome 180)
expect_equal "$melted" "$(drawn 8 8)" "a cube is drawn"
faceted=$(cube "" "" "" | outcome 30)

# Expects the cube with the lines $2, $3 and $4 to get $1 vertices, but only if it's given the option.
expect_vertices() {
  cube "$2" "$3" "$4" | outcome 180 --groups | grep -x "8 vertices became $1" >/dev/null || fail "$*"
  expect_equal "$(cube "$2" "$3" "$4" | outcome 180)" "$melted" "$* without --groups"
}

expect_equal "$(cube "" "" "" | outcome 180 --groups)" "$melted" "a cube with no s lines"
expect_equal "$(cube "s off" "" "" | outcome 180 --groups)" "$faceted" "only the right-hand view has groups"
expect_equal "$(cube "s 1" "" "" | outcome 30 --groups)" "$faceted" "the angle still counts with groups"

for line in "s off" "s 0" "s 000"; do expect_vertices 24 "$line" "" ""; done
expect_vertices 16 "s off" "s 1 # sides" ""
for line in "s 1" "s on" "s 0" "s 2" "s 4294967295"; do expect_vertices 12 "" "" "$line"; done
for line in "s 1" "s 000000000001" " s 1#x" "$(printf 's\t1\r')"; do expect_vertices 8 "s on" "" "$line"; done

# The values are numbers and not masks, and a group can be taken up again.
expect_vertices 12 "s 1" "" "s 3"
expect_vertices 16 "s 7" "s 8" "s 7"
expect_vertices 20 "s 7" "s 8" "s 9"

for line in "s x" "s" "s -1" "s 2x" "s 1 2" "s 4294967296" "s +1" "s -0" "s 1.0" "s 0x1" "s OFF" "s on off" \
  "s # 1" "s 18446744073709551617"; do
  expect_equal "$(cube "" "$line" "" | outcome 180 --groups)" "$(refused "bad smoothing group: $line")" "'$line' is refused"
  expect_equal "$(cube "" "$line" "" | outcome 180)" "$melted" "'$line' is ignored without --groups"
done
