// Where a night's gusts strike. It's a port so that a page test can choose that.
import ./rules/wind { Track, random_track }

pub port Winds {
  track(seed: Int) -> Track
}

pub data RandomWinds {}

pub RandomWinds is Winds {
  fn track(self, seed: Int) -> Track { random_track(seed) }
}
