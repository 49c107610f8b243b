import random

// These lie on both sides of a bitmap word's edge, and of the edge between lists and the set.
const edge_sizes: List<Int> = [
  8,
  16,
  504,
  512,
  520,
  1024,
  32_248,
  32_256,
  32_760,
  32_768,
  32_776,
  40_000,
  1 << 40,
]

pub fn total_size(lists: SizeLists) -> Int { lists.table.entries.sum(hole => hole.span.size()) }

fn span_of_size(size: Int) -> Span { Span { start: 64, end: 64 + size } }

test "a lone hole is found exactly when it fits" {
  size = edge_sizes[each(0..edge_sizes.size)]
  var lists = SizeLists.new()
  id = lists.add(span_of_size(size))
  for wanted in edge_sizes {
    expect lists.best_fit(wanted) == if wanted <= size { some(id) } else { none }
  }

  lists.remove(id)
  expect lists.best_fit(8) is none and lists.span(id).size() == 0
}

test "the best fit is the one that a search of every hole finds" (seed: u32) {
  var rng = random.new(seed), lists = SizeLists.new(), sizes = Map<HoleId, Int>(), most_holes = 0
  for _ in 0..200 {
    size = edge_sizes[rng.below(edge_sizes.size)]
    match (rng.below(3), rng.choice(sizes.keys())) {
      (0, some(id)) => {
        lists.remove(id)
        _ = sizes.swap_remove(id)
      }
      (1, some(id)) => {
        lists.resize(id, span_of_size(size))
        sizes[id] = size
      }
      else => sizes[lists.add(span_of_size(size))] = size
    }

    wanted = edge_sizes[rng.below(edge_sizes.size)]
    smallest = sizes.values().filter(other => other >= wanted).min()
    expect lists.best_fit(wanted).map(id => lists.span(id).size()) == smallest
    expect total_size(lists) == sizes.values().sum()

    // Entries are reused.
    most_holes = max(most_holes, sizes.size)
    expect lists.entry_count() == most_holes + 1
  }
}

test "large holes of the same size go by their ids, and by address once there are many entries" {
  var lists = SizeLists.new()
  ids = [2, 1, 3].map(mebibytes => lists.add(chunks.span_at(mebibytes << 20, large_size)))
  _ = lists.add(chunks.span_at(4 << 20, 2 * large_size))
  while lists.entry_count() < least_entries - 1 { _ = lists.add(span_of_size(8)) }
  expect lists.best_fit(large_size) == ids[0]

  _ = lists.add(span_of_size(8))
  for index in [1, 0, 2] {
    expect lists.best_fit(large_size) == ids[index]
    lists.remove(ids[index])
  }

  expect large_holes.has_empty_set(lists.large)
}
