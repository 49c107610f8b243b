import random

fn BitTree.list_from(self, least: Size) -> List<Int> {
  var members = List<Int>(), next = least
  while @first_from(next) is some(member) {
    members.push(member)
    next = member + 1
  }

  members
}

// These lie on both sides of the edge of a word, at each of four levels.
const edges: List<Int> = [0, 1, 62, 63, 64, 65, 4095, 4096, 4097, 262_143, 262_144, 300_000]

test "a tree has the members of a plain list, in order" (seed: u32) {
  var rng = random.new(seed), plain = List<Int>()
  size = edges[rng.below(edges.size)] + 1
  numbers = edges.filter(number => number < size)
  var tree = BitTree.new(size)
  for _ in 0..30 {
    if rng.chance(0.7) {
      number = numbers[rng.below(numbers.size)]
      tree.add(number)
      plain.push_unique(number)
      plain.sort()
    } else {
      least = edges[rng.below(edges.size)]
      tree.remove_from(least)
      plain.retain(member => member < least)
    }

    for least in edges {
      expect tree.list_from(least) == plain.filter(member => member >= least)
      expect tree.has(least) == plain.has(least)
    }
  }

  tree.remove_from(0)
  expect tree.summaries.all(summary => summary.all(word => word == 0))
}
