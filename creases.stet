// Computes normals and tangents for a triangle mesh, in the caller's own buffers.

pub module

import ./src/layout
import ./src/problem

pub type Layout = layout.Layout
pub type TextureLayout = layout.TextureLayout
pub type Problem = problem.Problem
