// The roots and the gusts that page tests share. A deck that one file needs is in that file.
import ./roots { Roots }
import ./rules/families { Family }
import ./rules/samples { deck_of, plain_deck, plain_track }
import ./rules/wind { Track }
import ./winds { Winds }

// Every night gets these families, in this order.
pub data FixedRoots { families: List<Family> }

pub FixedRoots is Roots {
  fn deck(self, _seed: Int) -> List<Family> { @families }
}

// Each family is a root and then its forms, as in "do redo reredo".
pub fn roots_of(listed: [Str]) -> FixedRoots {
  FixedRoots { families: deck_of(listed.join("\n\n")) }
}

// The line starts as HELP, LAW, FAITH, GRACE and TRUTH, and EVENT, THANK and MIND come next.
pub fn plain_roots() -> FixedRoots { FixedRoots { families: plain_deck() } }

// Only RE ever falls on these roots, so a test can work out a whole game. A layer weighs 4 kg.
pub fn echo_roots() -> FixedRoots {
  FixedRoots { families: ["DO", "TRY", "MAKE", "PAINT", "RUN", "SET", "MIX"].map(echo_family) }
}

// Only RE falls. The first two roots are dead ends, and each of the others scores 2,000.
pub fn rich_roots() -> FixedRoots {
  FixedRoots {
    families: deck_of("try retry\n\nice") + List.filled(30, echo_family("O".repeat(34))),
  }
}

fn echo_family(root: Str) -> Family {
  Family { root, forms: ["RE{root}", "RERE{root}", "RERERE{root}"] }
}

// Only NESS falls, and no piece is wider.
pub fn wide_roots() -> FixedRoots { roots_of(List.filled(5, "kind kindness")) }

// Each root has one way to three layers, and ends as a long word.
pub fn heavy_roots() -> FixedRoots {
  roots_of([
    "honor dishonor dishonorable dishonorableness",
    "attract attractive unattractive unattractiveness",
    "joy enjoy enjoyable unenjoyable",
    "will willing unwilling unwillingly",
    "deny deniable undeniable undeniability",
  ])
}

// The first four pieces go to FAITH and the two DOs, and stop. Sixty REs then pass through the
// fourth span, and GRACE and HELP are hung in time for the night's 65th piece.
pub fn late_roots() -> FixedRoots {
  roots_of(
    ["do redo", "law", "faith faithful unfaithful", "do redo", "truth"][..]
      + List.filled(20, "do redo reredo rereredo")
      + ["grace graceful gracefulness ungracefulness", "help helpful"]
  )
}

// The first five gusts go along the line from the left.
pub data PlainWinds {}

pub PlainWinds is Winds {
  fn track(self, _seed: Int) -> Track { plain_track() }
}
