#!/bin/sh
# A program that says `must only panic explicitly` is only released if this package's claims show
# that the positions which it's given lie within its list.
set -eu

. test/helpers/enter_caller.sh

cat > src/main.stet <<END
must only panic explicitly

import local/streaks

fn main() {
  numbers = [5, 5, 4, 5]
  cleaned = streaks.by_key(numbers, number => number, _ => 1).clean(minimum: 2)
  for run in cleaned.runs { Console.print("{run.items(numbers)}") }
}
END

stet release
test "$(out/main)" = "[5, 5, 4, 5]"

# The same goes for any list and any options, and for every position that the package hands back.
cat > src/main.stet <<END
must only panic explicitly

import local/streaks { Limits }

fn main() {
  sizes = Env.args().map(word => Int(word.size))
  found = streaks.by_key(sizes, size => size, _ => 1)
  corrected = found
    .correcting(3, 4, 1)
    .protecting(run => run.start <= run.end <= sizes.size and run.items(sizes).has(4))
  cleaned = corrected.clean(
    minimum: 2,
    prefer: streaks.earlier,
    may_take: (neighbor, scrap) => neighbor.label != 2 and scrap.length < 9,
    limits: Map.of_pairs([(1, Limits { bridge_under: 2, support: 2 })]),
  )

  for run in found.runs { Console.print("found {run.items(sizes)}") }
  for run in corrected.runs { Console.print("corrected {run.items(sizes)}") }
  for run in cleaned.runs { Console.print("cleaned {run.items(sizes)}") }
  for run in cleaned.longest { Console.print("longest {run.items(sizes)}") }
  for change in cleaned.relabeled { Console.print("relabeled {sizes[change.index]}") }

  by_test = streaks.by_neighbors(sizes, (a, b) => a == b, _ => 1).clean(minimum: 9)
  for run in by_test.runs { Console.print("by test {run.items(sizes)}") }
}
END

stet release
out/main a bb a ccc dddd > printed
diff - printed <<END
found [1]
found [2]
found [1]
found [3]
found [4]
corrected [1]
corrected [2]
corrected [1, 3]
corrected [4]
cleaned [1, 2, 1, 3]
cleaned [4]
longest [1, 2, 1, 3]
longest [4]
relabeled 2
by test [1, 2, 1, 3, 4]
END

# One that only groups and cleans Ints can rule out every panic.
cat > src/main.stet <<END
must not panic

import local/streaks

fn main() {
  sizes = Env.args().map(word => Int(word.size))
  cleaned = streaks.by_key(sizes, size => size, _ => 1).clean(minimum: 2)
  for run in cleaned.runs { Console.print("{run.items(sizes)}") }
}
END

stet release
test "$(out/main a a bb a)" = "[1, 1, 2, 1]"

# So can one that also corrects and protects them.
cat > src/main.stet <<END
must not panic

import local/streaks

fn main() {
  sizes = Env.args().map(word => Int(word.size))
  corrected = streaks
    .by_key(sizes, size => size, _ => 1)
    .correcting(2, 3, 7)
    .protecting(run => run.start == 0)
  for run in corrected.clean(minimum: 2).runs { Console.print("{run.items(sizes)}") }
}
END

stet release
test "$(out/main a a bb a | tr -d '\n')" = "[1, 1][2, 1]"
