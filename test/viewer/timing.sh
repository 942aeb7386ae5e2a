# That large models are drawn in seconds, with every pixel right.

# Expects model.obj to be drawn within $2 seconds, with the words $3 and a picture whose checksum is $4.
# The checksums are from a viewer that tried every pixel in the box around each triangle.
expect_in_time() {
  test "$(timeout "$2" viewer model.obj 30 actual.pgm && cksum <actual.pgm)" = "$(lines "$3" "$4 320015")" || fail "$1"
}

# Prints a bundle of $1 long tubes.
tubes() {
  awk -v count="$1" 'BEGIN {
    step = atan2(0, -1) / 24
    for (t = 0; t < count; t++) {
      for (s = 0; s < 48; s++) {
        x = t % 100 + 0.4 * cos(s * step); y = int(t / 100) + 0.4 * sin(s * step)
        printf "v %.6f %.6f 0\nv %.6f %.6f 500\n", x, y, x, y
        a = 96 * t + 2 * s + 1; b = 96 * t + 2 * ((s + 1) % 48) + 1
        print "f", a, b, b + 1, a + 1
      }
    }
  }'
}

# Prints $1 triangles that run between the corners of a cube, and are about $2 of its width across.
scatter() {
  awk -v count="$1" -v width="$2" 'function draw() { return (seed = (seed * 16807 + 1) % 2147483647) / 2147483647 }
  BEGIN {
    for (t = 0; t < count; t++) {
      for (corner = 0; corner < 3; corner++) {
        for (k = 0; k < 3; k++) p[k] = corner < 2 ? int(2 * draw()) + draw() / 4 : p[k] + width * (draw() - 0.5)
        printf "v %.9f %.9f %.9f\n", p[0], p[1], p[2]
      }
      print "f -3 -2 -1"
    }
  }'
}

tubes 1000 >model.obj
expect_in_time "1,000 long tubes" 10 "96000 vertices became 96000" 316853596

tubes 10000 >model.obj
expect_in_time "10,000 long tubes" 60 "960000 vertices became 960000" 3323492

# The time goes by what a triangle covers, and no pixel at its rim is lost or gained, however thin it is.
scatter 300 1 >model.obj
expect_in_time "wide triangles" 10 "900 vertices became 900" 2483484
scatter 200000 0.0001 >model.obj
expect_in_time "thin triangles" 10 "600000 vertices became 600000" 767366696
scatter 200000 0.0000001 >model.obj
expect_in_time "triangles as thin as rounding" 10 "600000 vertices became 600000" 3774887032
