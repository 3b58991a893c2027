// The three nights that a player can choose from.

// `limit` is the strain that a span can bear. A piece takes `fall_seconds` to land at dusk.
pub table Weather | title: Str | limit: Int | crew_visits: Size | fall_seconds: F64
    | has_hints: Bool {
  drizzle | "Drizzle"       | 40 | 3 | 14.0 | true
  rain    | "Freezing rain" | 36 | 3 | 12.0 | false
  storm   | "Ice storm"     | 32 | 2 | 7.0  | false
}
