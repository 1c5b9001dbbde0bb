// Lets a test write its items as a text, in which each letter is a label of length 1.
import streaks { Cleaned, Timeline }

pub fn timeline(letters: Str) -> Timeline<Char> {
  streaks.by_key(letters.char_list(), letter => letter, _ => 1)
}

pub fn spelled(cleaned: Cleaned<Char>) -> Text {
  cleaned.runs.map(run => "{run.label}".repeat(run.end - run.start)).join(" ")
}
