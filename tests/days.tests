// A short way to write a day's items, and what became of them. Each label is one letter.
import streaks { Cleaned, Limits, Run, Timeline }

const digits = ascii_set("0123456789")

// "d10 w2" is an item with the label d and a length of 10, and then one with w and 2. A letter with
// no number has a length of 1, and the spaces are optional, so "ddw" is three items.
pub fn day(text: Str) -> Timeline<Char> {
  var legs = List<(Char, Int)>()
  for at, letter in text.bytes {
    if not letter.is_letter() { continue }
    number = text[at + 1..text.skip(at + 1, digits)]
    length = if number.is_empty() { 1 } else { number.to_int() else panic("too long a leg") }
    legs.push((Char(letter), length))
  }

  streaks.by_key(legs, leg => leg.0, leg => leg.1)
}

// Each run's label and length, with a ! if it's protected, as in "d10 w2!".
pub fn shown(runs: [Run<Char>]) -> Text {
  runs.map(run => "{run.label}{run.length}{if run.is_protected { "!" } else { "" }}").join(" ")
}

// Each change is a relabeled item's position, the label that it had and the one that it got.
pub fn expect_cleaned(cleaned: Cleaned<Char>, runs: Str, changes: [(Int, Char, Char)]) {
  expect shown(cleaned.runs) == runs
  expect cleaned.relabeled.map(change => (Int(change.index), change.from, change.to)) == changes
}

// The limits in README.md's commute.
pub const commute_limits: Map<Char, Limits> = Map.of_pairs([
  ('s', Limits { minimum: 5, bridge_under: 2 }),
  ('w', Limits { minimum: 2, firm_length: 3 }),
  ('d', Limits { minimum: 4, bridge_under: 7, support: 6 }),
])
