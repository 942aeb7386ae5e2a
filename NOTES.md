# Notes

## Open questions about the spec
- **Are faces joined by their indices or by their positions?** By position. Importers repeat a vertex
  at every texture seam, and going by index would leave a line in the lighting there. So a crease
  can't be forced by repeating vertices: only the angle makes one.
- **How sharp is too sharp?** The caller gives the angle. Faces that meet at exactly that angle are
  smooth.
- **What if more than two faces share an edge?** Each pair is judged by itself, so both sides of a
  two-sided sheet stay smooth.

## Rules that must always hold
1. My model keeps its shape. Every triangle keeps its order and its exact corner positions, and each
   corner keeps the rest of my data too, such as its color.
2. A call that's refused leaves my buffers untouched.
3. If the copies won't fit, I'm told the exact capacity: that many vertices is enough, and one fewer
   isn't.
4. Faces joined around a vertex by smooth edges share one normal there, and no other face bends it.
5. The two sides of a mirrored seam get their own tangents, and still share their normal.
6. Every corner gets a unit normal, and a unit tangent at right angles to it, however bad its
   triangle is. I never get a NaN.
7. A broken model is refused with a reason, and never crashes my viewer.
