// Where a night's roots come from. It's a port so that a page test can choose them.
import random
import ./rules/families { Family }

pub port Roots {
  deck(seed: Int) -> List<Family>
}

pub data ShuffledRoots {}

pub ShuffledRoots is Roots {
  fn deck(self, seed: Int) -> List<Family> {
    var rng = random.new(seed), shuffled = families.built_in
    rng.shuffle(edit shuffled)
    shuffled
  }
}

test "a night's deck has each built-in family once, in an order of its own" (seed: u32) {
  deck = ShuffledRoots {}.deck(seed)
  expect deck.sorted_by(it => it.root) == families.built_in.sorted_by(it => it.root)
  expect deck != ShuffledRoots {}.deck(Int(seed) + 1)
}
