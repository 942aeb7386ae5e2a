// Why a call was refused.
pub type Problem =
  // The copies won't fit. The call will succeed if the buffer has room for this many vertices in
  // all.
  | needs_capacity(Size)
  // The crease angle isn't from 0 to 180 degrees.
  | bad_crease_angle
  // A field is outside its vertex, or the normal or the tangent overlaps another field.
  | bad_layout
  // The count of vertices is negative, or more than the buffer has room for.
  | bad_vertex_count
  // The count of indices isn't a multiple of three.
  | partial_triangle
  // There are so many vertices and indices that 32 bits might not number the copies.
  | too_large
  // The index at this position isn't one of the vertices.
  | bad_index(Size)
  // A triangle uses this vertex, whose position or texture coordinates are infinite or NaN.
  | not_finite(Size)
  // The list of smoothing groups has more or fewer values than there are triangles.
  | bad_group_count
  // The indices are 16 bits wide, and a copy would be vertex 65536 or later. More room won't help,
  // but 32-bit indices will.
  | too_large_for_u16

Problem is Shown {
  fn text(self) -> Text {
    match self {
      :needs_capacity(count) => "the buffer needs room for {count} vertices"
      :bad_crease_angle => "the crease angle isn't from 0 to 180 degrees"
      :bad_layout => "the layout's fields overlap, or don't fit in its stride"
      :bad_vertex_count => "the vertex count doesn't fit the buffer"
      :partial_triangle => "the index count isn't a multiple of three"
      :too_large => "the mesh is too large for 32-bit indices"
      :bad_index(at) => "the index at {at} isn't one of the vertices"
      :not_finite(vertex) => "vertex {vertex} has a number that isn't finite"
      :bad_group_count => "there isn't one smoothing group for each triangle"
      :too_large_for_u16 => "the mesh needs copies that 16-bit indices can't number"
    }
  }
}
