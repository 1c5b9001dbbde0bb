// Cleans up a morning of minutes that a phone has labeled, some of them wrongly.
import streaks { Run }

table Activity | mark: Char {
  still        | '.'
  walking      | 'w'
  driving      | 'D'
}

data Minute { activity: Activity, is_confirmed: Bool = false }

// One mark for each minute from 8:00.
const recording = "........wwwww.DDDDDDDDDDDDwDDDDDDDDD..DDDDDD.wDDDDDwwwwwww"

fn morning() -> List<Minute> {
  var minutes = recording.char_list().map(mark => {
    activity = Activity.all.first_where(known => known.mark == mark) else panic("an unknown mark")
    Minute { activity }
  })

  minutes[36].is_confirmed = true  // The driver says that this stop was real.
  minutes
}

fn clock(index: Size) -> Text { "{8 + index / 60}:{(index % 60).zero_pad(2)}" }

fn strip(runs: [Run<Activity>]) -> Text {
  runs.map(run => "{run.label.mark}".repeat(run.length)).join("")
}

fn main() {
  minutes = morning()
  found = streaks
    .by_key(minutes, minute => minute.activity, _ => 1)
    .protecting(run => run.items(minutes).any(minute => minute.is_confirmed))
  cleaned = found.clean(minimum: 3)

  Console.print("Labeled  {strip(found.runs)}")
  Console.print("Cleaned  {strip(cleaned.runs)}")

  Console.print("\nRuns")
  for run in cleaned.runs {
    note = if run.is_protected { " (confirmed)" } else { "" }
    Console.print("  {clock(run.start)} to {clock(run.end)}  {run.label}{note}")
  }

  Console.print("\nLongest streaks")
  for run in cleaned.longest {
    Console.print("  {run.label} for {run.length} minutes, from {clock(run.start)}")
  }

  Console.print("\nRelabeled")
  for change in cleaned.relabeled {
    Console.print("  {clock(change.index)}  {change.from} became {change.to}")
  }
}
