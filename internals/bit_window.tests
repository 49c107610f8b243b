import random

fn BitWindow.list_from(self, least: Size) -> List<Int> {
  var members = List<Int>()
  while @first_from(members.last().map(last => last + 1) else least) is some(member) {
    members.push(member)
  }

  members
}

test "a window has the members of a plain list, however it widens and narrows" (seed: u32) {
  var rng = random.new(seed), window = no_window, plain = List<Int>()
  limit = 1 + rng.below(1 << 20)
  center = rng.below(limit)
  for _ in 0..40 {
    distance = rng.below(1 << rng.below(21))
    number = (if rng.chance(0.5) { center + distance } else { center - distance }).floor_mod(limit)
    if rng.chance(0.6) {
      window.add(number, limit)
      plain.push_unique(number)
      plain.sort()
    } else {
      window.remove_from(number)
      plain.retain(member => member < number)
      if rng.chance(0.7) {
        window.trim(number)
        expect window.tree.size <= 4 * (number - (plain.first() else number)) + 17_000
      }
    }

    expect window.list_from(0) == plain and plain.all(member => window.has(member))
    expect window.list_from(center) == plain.filter(member => member >= center)
    expect window.has(number) == plain.has(number)
    expect window.start() + window.tree.size < limit + 64
  }
}

test "a lone member takes few bits, however high it is" {
  var window = no_window
  window.add(1 << 40, 1 << 45)
  expect window.list_from(0) == [1 << 40] and window.tree.size == 8192
}
