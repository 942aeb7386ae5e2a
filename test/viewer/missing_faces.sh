# Faces with fewer than three corners, and files with no faces.

# A face that can't be drawn is never passed over, wherever it is.
for line in "f 1 2" "f 1 99" f; do expect_refusal "$(lines "f 1 2 3 4" "$line")" 30 "bad face: $line"; done
for line in f "f # 1 2 3" 'f\' "f 1" "f -1 -2" "f 1/1/1 2/2/2" "f 1 2 # 3" 'f 1 2 \'; do
  for around in '%s\n' '%s\n\nf 1 2 3' 'f 1 2 3\n%s'; do
    expect_refusal "$(printf "$around" "$line")" 30 "bad face: $line"
  done
done

# A file with no face that can be read gets no picture.
square "f 1 2 3 4" >square.obj
no_faces=$(refused "no faces")
expect_equal "$(outcome 30 </dev/null)" "$no_faces" "an empty file"
expect_equal "$(square "" | outcome 30)" "$no_faces" "vertices alone"
expect_equal "$(iconv -f UTF-8 -t UTF-16 square.obj | outcome 30)" "$no_faces" "UTF-16"
expect_equal "$(tr '\n' '\r' <square.obj | outcome 30)" "$no_faces" "only carriage returns"

# It never replaces an earlier picture, whatever it holds instead. It may even be a picture itself.
for encoding in UTF-16LE UTF-16BE UTF-32; do iconv -f UTF-8 -t $encoding square.obj >"$encoding.other"; done
for line in "# f 1 2 3" "l 1 2 3" "p 1" "s 1" "F 1 2 3"; do square "$line" >"$line.other"; done
lines "solid a" "facet normal 0 0 1" "outer loop" "vertex 0 0 0" >stl.other
viewer square.obj 30 picture.other >/dev/null
for model in *.other; do expect_no_faces "$model"; done
