# Arguments that get the usage line.

usage=$(lines "exit 2" "error: usage: viewer MODEL.obj CREASE_DEGREES PICTURE.pgm [--groups]")

for option in --group --groupss ""; do expect_equal "$(outcome 180 "$option" </dev/null)" "$usage" "the option '$option'"; done
expect_equal "$(outcome 180 --groups --groups </dev/null)" "$usage" "a fifth argument"

# An option isn't taken for the picture's name.
square "f 1 2 3 4" >a.obj
for picture in --groups -- --group --a.pgm; do
  expect_kept a.obj "$usage" a.obj 30 "$picture"
  expect_kept a.obj "$usage" a.obj 30 "$picture" --groups
  test ! -e "./$picture" || fail "no picture is named $picture"
done
