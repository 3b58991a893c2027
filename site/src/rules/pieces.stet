// The prefixes and suffixes that fall as freezing rain.

const kilograms_per_letter = 2
pub const heaviest_weight = 8

pub type Side = prefix | suffix

pub table Piece | letters: Str | side: Side {
  un            | "UN"         | :prefix
  re            | "RE"         | :prefix
  dis           | "DIS"        | :prefix
  mis           | "MIS"        | :prefix
  in_           | "IN"         | :prefix
  en            | "EN"         | :prefix
  ful           | "FUL"        | :suffix
  less          | "LESS"       | :suffix
  ness          | "NESS"       | :suffix
  ly            | "LY"         | :suffix
  able          | "ABLE"       | :suffix
  ity           | "ITY"        | :suffix
  ment          | "MENT"       | :suffix
  ing           | "ING"        | :suffix
  ed            | "ED"         | :suffix
  ive           | "IVE"        | :suffix
  ion           | "ION"        | :suffix
  al            | "AL"         | :suffix
  ize           | "IZE"        | :suffix
  y             | "Y"          | :suffix
}

// The weight is in kilograms, and goes by the piece as it falls, however it's spelled on a word.
pub fn Piece.weight(self) -> Int {
  claim result == 2 * @letters.size

  // Half of it drags on each neighbor, and that's never rounded away.
  claim 2 <= result <= heaviest_weight and result % 2 == 0

  @letters.size * kilograms_per_letter
}

// The hyphen shows which end of a word it joins, as in "UN-" and "-NESS".
pub fn Piece.label(self) -> Text {
  match @side {
    :prefix => "{@letters}-"
    :suffix => "-{@letters}"
  }
}

// Writes out a joining, as in "UN + HAPPY" or "HAPPY + NESS".
pub fn Piece.sum_with(self, base: Str) -> Text {
  match @side {
    :prefix => "{@letters} + {base}"
    :suffix => "{base} + {@letters}"
  }
}

expect Piece.ness.weight() == 8 and Piece.y.weight() == 2
expect Piece.un.label() == "UN-" and Piece.ful.label() == "-FUL"
