// Tests what only a C++ caller can show: its own structs, its threads and its memory.
#include <sys/mman.h>

#include <algorithm>
#include <cmath>
#include <cstdio>
#include <cstdlib>
#include <cstring>
#include <thread>
#include <utility>

#include "model.hpp"

#define CHECK(condition)                                                       \
  do {                                                                         \
    if (!(condition)) {                                                        \
      std::fprintf(stderr, "%s:%d: failed: %s\n", __FILE__, __LINE__, #condition); \
      std::exit(1);                                                            \
    }                                                                          \
  } while (false)

namespace {

const float cube_normals[6][3] = {{-1, 0, 0}, {1, 0, 0}, {0, -1, 0}, {0, 1, 0}, {0, 0, -1}, {0, 0, 1}};

// Each of its eight vertices has its own number as its color.
Model cube() {
  Model model;
  for (uint32_t bits = 0; bits < 8; bits++) {
    Vertex vertex{};
    for (int axis = 0; axis < 3; axis++) vertex.position[axis] = (bits >> axis & 1) ? 1.0f : -1.0f;
    vertex.color = bits;
    model.vertices.push_back(vertex);
  }

  const uint32_t quads[6][4] = {{0, 4, 6, 2}, {1, 3, 7, 5}, {0, 1, 5, 4}, {2, 6, 7, 3}, {0, 2, 3, 1}, {4, 5, 7, 6}};
  for (auto [a, b, c, d] : quads) model.indices.insert(model.indices.end(), {a, b, c, a, c, d});
  return model;
}

bool has_same_vertices(const Model &a, const Model &b) {
  return a.vertices.size() == b.vertices.size() &&
         std::memcmp(a.vertices.data(), b.vertices.data(), a.vertices.size() * sizeof(Vertex)) == 0;
}

bool has_same_bytes(const Model &a, const Model &b) { return a.indices == b.indices && has_same_vertices(a, b); }

std::vector<uint16_t> narrowed(const Model &model) { return {model.indices.begin(), model.indices.end()}; }

bool is_equal(const float *a, const float *b) { return a[0] == b[0] && a[1] == b[1] && a[2] == b[2]; }

template <class Call>
bool returns_within(size_t memory_limit, Call call) {
  creases_Heap heap{};
  heap.limit = memory_limit;
  return creases_TRY(&heap, call()) == creases_RETURNED;
}

void a_cube_gets_flat_faces() {
  Model before = cube(), model = before;
  shade(model, 30);
  CHECK(model.vertices.size() == 24);
  for (size_t corner = 0; corner < 36; corner++) {
    const Vertex &vertex = model.vertices.at(model.indices[corner]);
    CHECK(is_equal(vertex.normal, cube_normals[corner / 6]));
    CHECK(is_equal(vertex.position, before.vertices[before.indices[corner]].position));
    CHECK(vertex.color == before.indices[corner]);
  }
}

void a_mirrored_seam_splits_tangents_and_not_normals() {
  Model model;
  for (auto [x, y] : {std::pair{0.f, 0.f}, {0.f, 1.f}, {1.f, 0.f}, {-1.f, 0.f}}) {
    model.vertices.push_back({.position = {x, y, 0}, .normal = {}, .uv = {std::fabs(x), y}, .tangent = {}, .color = 0});
  }

  model.indices = {0, 2, 1, 0, 1, 3};
  shade(model, 30);
  CHECK(model.indices == (std::vector<uint32_t>{0, 2, 1, 4, 5, 3}));
  for (size_t corner = 0; corner < 6; corner++) {
    const Vertex &vertex = model.vertices.at(model.indices[corner]);
    float side = corner < 3 ? 1.0f : -1.0f;
    CHECK(vertex.normal[2] == 1 && vertex.tangent[0] == side && vertex.tangent[3] == side);
  }
}

// As masks, these join the cube's first four sides in a band. As numbers, they join none.
const std::vector<uint32_t> band = {1, 1, 2, 2, 3, 3, 3, 3, 0, 0, 0, 0};

void smoothing_groups_say_where_the_creases_are() {
  Model numbered = cube(), masked = cube();
  shade(numbered, 180, as_numbers(band));
  shade(masked, 180, as_masks(band));
  CHECK(numbered.vertices.size() == 24 && masked.vertices.size() == 16);
}

void a_null_list_is_still_a_list() {
  const std::vector<uint32_t> empty;
  Model model = cube(), nothing;
  creases_IntOrProblem result = try_shade(model, 8, 30, as_numbers(empty));
  CHECK(result.kind == creases_IntOrProblem_failed && result.failed.kind == creases_Problem_bad_group_count);
  CHECK(describe(result.failed) == "there isn't one smoothing group for each triangle");
  CHECK(has_same_bytes(model, cube()));
  CHECK(try_shade(nothing, 0, 30, as_masks(empty)).kind == creases_IntOrProblem_ok);
}

void one_vertex_too_few_changes_nothing() {
  Model model = cube();
  model.vertices.resize(23);
  Model before = model;
  creases_IntOrProblem result = try_shade(model, 8, 30);
  CHECK(result.kind == creases_IntOrProblem_failed && result.failed.kind == creases_Problem_needs_capacity);
  CHECK(result.failed.needs_capacity == 24);
  CHECK(has_same_bytes(model, before));
}

void a_broken_model_is_refused_with_a_reason() {
  Model model = cube();
  model.indices[35] = 8;
  Model before = model;
  std::string reason;
  try {
    shade(model, 30);
  } catch (const std::runtime_error &error) {
    reason = error.what();
  }

  CHECK(reason == "the index at 35 isn't one of the vertices");
  CHECK(has_same_bytes(model, before));
}

// The indices only take address space, and can't be written.
void a_model_that_32_bits_might_not_number_is_refused() {
  size_t count = UINT32_MAX, size = count * sizeof(uint32_t);
  void *indices = mmap(nullptr, size, PROT_READ, MAP_PRIVATE | MAP_ANONYMOUS | MAP_NORESERVE, -1, 0);
  CHECK(indices != MAP_FAILED);

  uint8_t vertex[sizeof(Vertex)] = {};
  creases_IntOrProblem result =
      creases_shade({vertex, sizeof vertex}, 1, &vertex_layout, {static_cast<uint32_t *>(indices), count}, 30);
  CHECK(result.kind == creases_IntOrProblem_failed && result.failed.kind == creases_Problem_too_large);

  // 16-bit indices are refused too, without the memory that widening them would take.
  creases_MutableU16Slice narrow = {static_cast<uint16_t *>(indices), count};
  result = {};
  CHECK(returns_within(1 << 20, [&] { result = creases_shade_u16({vertex, sizeof vertex}, 1, &vertex_layout, narrow, 30); }));
  CHECK(result.kind == creases_IntOrProblem_failed && result.failed.kind == creases_Problem_too_large);
  munmap(indices, size);
}

void empty_buffers_may_be_null() {
  Model model;
  creases_IntOrProblem result = try_shade(model, 0, 30);
  CHECK(result.kind == creases_IntOrProblem_ok && result.ok == 0);
  result = creases_shade_u16({}, 0, &vertex_layout, {}, 30);
  CHECK(result.kind == creases_IntOrProblem_ok && result.ok == 0);
}

void packed_vertices_need_no_alignment() {
  const creases_Layout layout = {.stride = 25, .position = 13, .normal = 1, .texture = {}};
  Model model = cube();
  std::vector<uint8_t> bytes(24 * 25);
  for (size_t i = 0; i < 8; i++) std::memcpy(&bytes[i * 25 + 13], model.vertices[i].position, 12);

  creases_IntOrProblem result = creases_shade({bytes.data(), bytes.size()}, 8, &layout, {model.indices.data(), 36}, 30);
  CHECK(result.kind == creases_IntOrProblem_ok && result.ok == 24);
  for (size_t corner = 0; corner < 36; corner++) {
    float normal[3];
    std::memcpy(normal, &bytes[model.indices[corner] * 25 + 1], 12);
    CHECK(is_equal(normal, cube_normals[corner / 6]));
  }
}

// Raises the limit until the call has enough, so that it runs out at one allocation after another.
// Its buffers have to be untouched each time that it does.
template <class Call, class Test>
void starve_until_it_returns(Call call, Test are_untouched) {
  size_t limit = 1;
  for (; !returns_within(limit, call); limit += 16) {
    CHECK(are_untouched());
    CHECK(limit < 1 << 20);
  }

  CHECK(limit > 1);
}

void running_out_of_memory_changes_nothing(std::optional<creases_SmoothingGroups> groups = {}) {
  Model before = cube();
  before.vertices.resize(24);
  Model model = before;
  starve_until_it_returns([&] { try_shade(model, 8, 30, groups); }, [&] { return has_same_bytes(model, before); });
}

void running_out_of_memory_changes_nothing_with_u16_indices() {
  creases_SmoothingGroups groups = as_masks(band);
  Model before = cube(), expected = cube();
  shade(expected, 180, groups);
  before.vertices.resize(16);

  Model model = before;
  std::vector<uint16_t> indices = narrowed(model);
  starve_until_it_returns(
      [&] { creases_shade_u16_with_groups(bytes_of(model), 8, &vertex_layout, {indices.data(), 36}, 180, &groups); },
      [&] { return indices == narrowed(before) && has_same_vertices(model, before); });
  CHECK(indices == narrowed(expected) && has_same_vertices(model, expected));
}

void threads_can_shade_their_own_models_at_once(std::optional<creases_SmoothingGroups> groups = {}) {
  Model expected = cube();
  shade(expected, 30, groups);
  std::vector<std::jthread> threads;
  for (int i = 0; i < 4; i++) {
    threads.emplace_back([&] {
      for (int round = 0; round < 500; round++) {
        Model model = cube();
        shade(model, 30, groups);
        CHECK(has_same_bytes(model, expected));
      }
    });
  }
}

// An odd entry is aligned to only two bytes.
void u16_indices_may_start_at_any_entry_of_a_list() {
  Model expected = cube();
  shade(expected, 30);
  for (size_t start = 0; start < 32; start++) {
    Model model = cube();
    model.vertices.resize(24);
    std::vector<uint16_t> list(100, 777), expected_list = list;
    std::ranges::copy(narrowed(model), &list[start]);
    std::ranges::copy(narrowed(expected), &expected_list[start]);

    creases_IntOrProblem result = creases_shade_u16(bytes_of(model), 8, &vertex_layout, {&list[start], 36}, 30);
    CHECK(result.kind == creases_IntOrProblem_ok && result.ok == 24);
    CHECK(list == expected_list && has_same_vertices(model, expected));
  }
}

}  // namespace

int main() {
  a_cube_gets_flat_faces();
  a_mirrored_seam_splits_tangents_and_not_normals();
  smoothing_groups_say_where_the_creases_are();
  a_null_list_is_still_a_list();
  one_vertex_too_few_changes_nothing();
  a_broken_model_is_refused_with_a_reason();
  a_model_that_32_bits_might_not_number_is_refused();
  empty_buffers_may_be_null();
  packed_vertices_need_no_alignment();
  running_out_of_memory_changes_nothing();
  running_out_of_memory_changes_nothing(as_numbers(band));
  running_out_of_memory_changes_nothing_with_u16_indices();
  threads_can_shade_their_own_models_at_once();
  threads_can_shade_their_own_models_at_once(as_masks(band));
  u16_indices_may_start_at_any_entry_of_a_list();
  std::puts("The C++ tests passed.");
}
