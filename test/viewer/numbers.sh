# How the numbers in vertices, faces and the crease angle are read.

for line in "f 1 2 x" "f 1 2 3x" "f 1 2 99999999999"; do expect_refusal "$line" 30 "bad face: $line"; done
for line in "f 1/1/1 2//2 3/3" "f -4 -3 -2"; do expect_triangle "$line" 30; done
for angle in abc 30x; do expect_refusal "f 1 2 3" "$angle" "bad crease angle: $angle"; done

# Wherever the viewer reads a number, all of it has to be one that fits.
for bad in x - + --1 +-1 x1 1x 1- 1,5 1.5.5 1e 1e99; do
  for numbers in "$bad 2 3" "1 $bad 3" "1 2 $bad"; do
    expect_refusal "f $numbers" 30 "bad face: f $numbers"
    expect_refusal "v $numbers" 30 "bad vertex: v $numbers"
  done

  expect_refusal "f 1 2 3" "$bad" "bad crease angle: $bad"
done

for bad in "" 3x 3.5 3e0 0x3 2147483648 -2147483649 4294967299 99999999999999999999999; do
  for line in "f $bad/1" "f 1 2 $bad//1" "f 1 2 3 $bad/1/1 # a comment"; do
    expect_refusal "$line" 30 "bad face: $line"
  done
done

for angle in "" "30 " "30 40"; do expect_refusal "f 1 2 3" "$angle" "bad crease angle: $angle"; done

# Good numbers can be written in several ways, and the library says if they're out of range.
for line in "f +1 02 -2/x" "f 1 2 3#x" "$(printf 'f 1\t2 3\r')"; do expect_triangle "$line" 30; done
for angle in +30 30.5 3e1 .5; do expect_triangle "f 1 2 3" "$angle"; done
for line in "v +1. .5 -1e-3" "v 1 2 3 0.5 0.5 0.5" "v 1 2 3#x" "$(printf 'v 1\t2 3\r')"; do
  { square "$line" && echo "f 1 2 3"; } | outcome 30 | grep -x "5 vertices became 5" >/dev/null || fail "$line"
done

expect_refusal "f 1 2 3" 181 "the crease angle isn't from 0 to 180 degrees"
for number in 0 5 -5 2147483647 -2147483648; do
  expect_refusal "f 1 2 $number" 30 "the index at 2 isn't one of the vertices"
done
