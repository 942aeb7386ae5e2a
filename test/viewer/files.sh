# Which files the viewer may write, and what it says of those that it can't use.

square "f 1 2 3 4" >a.obj
cp a.obj original.obj
mkdir folder
ln -s .. folder/up
ln -s a.obj symbolic.pgm
ln -s ../symbolic.pgm folder/chain
ln a.obj hard.pgm

expect_equal "$(report none.obj abc a.pgm)" "$(refused "can't open none.obj")" "a model that isn't there"
expect_equal "$(report a.obj 30 none/a.pgm)" "$(refused "can't write none/a.pgm")" "a folder that isn't there"

# A folder can be opened, but reading it fails.
expect_equal "$(report . 30 a.pgm)" "$(refused "can't read .")" "a failed read is reported"
test ! -e a.pgm && test ! -e none || fail "a file that can't be used leaves no picture"

# The picture never replaces the model, by any two of its names, whatever else is wrong. Standard
# input is the model too.
overwrite=$(refused "the picture would overwrite the model")
set -- a.obj ./a.obj "$PWD/a.obj" folder/../a.obj folder/up/a.obj symbolic.pgm folder/chain hard.pgm /dev/stdin
for model in "$@"; do
  for picture in "$@"; do
    expect_kept a.obj "$overwrite" "$model" 30 "$picture"
    expect_kept a.obj "$overwrite" "$model" abc "$picture" --groups
  done
done

# Any other file may be replaced, even one with the same name and bytes.
for run in first second; do viewer a.obj 30 a.pgm >/dev/null || fail "the $run picture is saved"; done

ln -s folder/a.obj other.pgm
for picture in folder/a.obj other.pgm -a.pgm a--.pgm ./--a.pgm; do
  cp a.obj "./$picture"
  viewer a.obj 30 "$picture" >/dev/null && cmp -s a.pgm "./$picture" && cmp -s original.obj a.obj ||
    fail "$picture is replaced"
done
