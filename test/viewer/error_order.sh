# Which error is reported when there's more than one.

# The first bad line comes first, then the library's reason for refusing the model, and then the angle.
expect_refusal "$(lines "f 1 2 9" "f 1 2 x" "v 1")" abc "bad face: f 1 2 x"
expect_refusal "$(lines "f 1 2 9" "v 1")" abc "bad vertex: v 1"
for angle in abc 181; do expect_refusal "f 1 2 9" $angle "the index at 2 isn't one of the vertices"; done

# Having no faces comes after any other fault in the file or the crease angle.
expect_refusal "v 1" 30 "bad vertex: v 1"
expect_refusal "" 181 "the crease angle isn't from 0 to 180 degrees"
expect_equal "$(outcome abc </dev/null)" "$(refused "bad crease angle: abc")" "an empty file with a bad crease angle"
