// Where each game's seed comes from. It's a port so that a test can know the hand's path.
pub port Seeds {
  draw() -> Int
}

pub data RandomSeeds {}

pub RandomSeeds is Seeds {
  fn draw(self) -> Int { Random.below(1_000_000_000) }
}
