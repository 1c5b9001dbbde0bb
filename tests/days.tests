// Lets a test write a day's items as the tickets do.
import streaks { Cleaned, Limits, Timeline }

// "d10 w2" is an item with the label d and a length of 10, and then one with w and 2.
pub fn day(legs: Str) -> Timeline<Char> {
  streaks.by_key(
    legs.words().list(),
    leg => Char(leg[0]),
    leg => leg[1..].to_int() else panic("a leg has no length"),
  )
}

// The runs, written as a day is, and the positions of the items that were relabeled.
pub fn outcome(cleaned: Cleaned<Char>) -> (Text, List<Int>) {
  runs = cleaned.runs.map(run => "{run.label}{run.length}").join(" ")
  (runs, cleaned.relabeled.map(change => Int(change.index)))
}

// The limits in README.md's commute.
pub const commute_limits: Map<Char, Limits> = Map.of_pairs([
  ('s', Limits { minimum: 5, bridge_under: 2 }),
  ('w', Limits { minimum: 2, firm_length: 3 }),
  ('d', Limits { minimum: 4, bridge_under: 7, support: 6 }),
])
