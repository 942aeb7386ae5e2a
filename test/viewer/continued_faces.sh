# Faces that a backslash carries on to the next line.

expect_square "$(lines 'f 1/1 2/2 3/3\' 4/4)"
expect_square "$(lines 'f 1 2 \' '3\' 4)"
expect_square "$(lines 'f 1 2 3 \ # more' 4)"
expect_square 'f 1 2 3 4 \'
for line in '# models\' 'g a\'; do expect_square "$(lines "$line" "f 1 2 3 4")"; done
expect_refusal "$(lines 'f 1 2 \' x)" 30 'bad face: f 1 2 \'

# A face can be broken at any of its spaces, or after its end, however the break is written.
for break in '\\\n' ' \\\n ' '\\ \t\n' '\\#x\n' '\\ # x\\\n' '\\\n\\\n'; do expect_break_anywhere "$break"; done

# It takes just the next line, whatever that holds. A backslash anywhere else continues nothing.
for line in "" "# 4"; do expect_triangle "$(lines 'f 1 2 3 \' "$line" 4)" 30; done
for line in "v 1 1 1" "f 1 3 4"; do expect_refusal "$(lines 'f 1 2 3 \' "$line")" 30 'bad face: f 1 2 3 \'; done
for line in 'f 1 2 3 # \' 'f 1 2/2\ 3'; do expect_triangle "$(lines "$line" 4)" 30; done
for line in '\' 'vn 0 0 1 \' 'fo\' 's 1 \'; do expect_square "$(lines "$line" "f 1 2 3 4")"; done
expect_refusal "$(lines 'v 1 2 \' 3)" 30 'bad vertex: v 1 2 \'
expect_refusal "$(lines 'v 1 2 3\' "f 1 2 3")" 30 'bad vertex: v 1 2 3\'
expect_refusal "$(lines 'f 1 2 3 \\' 4)" 30 'bad face: f 1 2 3 \\'
