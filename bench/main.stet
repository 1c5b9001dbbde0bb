// Times the package on lists in which nearly every item is a run of its own.
import random
import streaks

const item_count = 2_000_000

fn time(name: Str, clean: fn() -> streaks.Cleaned<Int> fails streaks.BadLength) {
  start = Clock.monotonic()
  cleaned = clean()
  elapsed = Clock.monotonic() - start
  Console.print(
    "{name}: {elapsed.ms()} ms, {cleaned.runs.size} runs, {cleaned.relabeled.size} relabeled"
  )
}

fn main() {
  var rng = random.new(1)
  noise = List<Int>.filled_by(item_count, _ => rng.below(4))
  rising = List<Int>.filled_by(item_count, index => index)

  time("noise", () => streaks.by_key(noise, label => label, _ => 1).clean(3))
  time("noise into one run", () => streaks.by_key(noise, label => label, _ => 1).clean(item_count))
  time("flicker with no length", () => streaks.by_key(rising, index => index % 2, _ => 0).clean(1))
  time("no label twice", () => streaks.by_key(rising, label => label, _ => 1).clean(item_count))
  time("neighbor test", () => streaks.by_neighbors(noise, (a, b) => a == b, _ => 1).clean(100))
  time("one label is never taken", () => {
    found = streaks.by_key(noise, label => label, _ => 1)
    found.clean(item_count, may_take: (_, scrap) => scrap.label != 0)
  })

  time("only long runs may take", () => {
    found = streaks.by_key(noise, label => label, _ => 1)
    found.clean(10, may_take: (neighbor, _) => neighbor.length >= 10)
  })

  time("one label is protected", () => {
    found = streaks.by_key(noise, label => label, _ => 1)
    found.protecting(run => run.label == 0).clean(10)
  })

  time("each label has its own limits", () => {
    limits = Map.of_pairs([
      (0, streaks.Limits { minimum: 5, bridge_under: 2 }),
      (1, streaks.Limits { minimum: 2, firm_length: 6 }),
      (2, streaks.Limits { minimum: 4, bridge_under: item_count, support: 6 }),
    ])

    streaks.by_key(noise, label => label, _ => 1).clean(3, limits: limits)
  })
}
