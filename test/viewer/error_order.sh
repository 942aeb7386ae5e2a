# Which error is reported when there's more than one.

# Having no faces comes after any other fault in the file or the crease angle.
expect_refusal "v 1" 30 "bad vertex: v 1"
expect_refusal "" 181 "the crease angle isn't from 0 to 180 degrees"
expect_equal "$(outcome abc </dev/null)" "$(refused "bad crease angle: abc")" "an empty file with a bad crease angle"
