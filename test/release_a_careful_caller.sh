#!/bin/sh
# A program that says `must only panic explicitly` is only released if this package's claims show
# that the runs which it reads lie within its list.
set -eu

package=$PWD
caller=$(mktemp -d)
trap 'rm -rf "$caller"' EXIT
cd "$caller"

stet new . tool empty --name caller
stet add "$package" local/streaks
cat > src/main.stet <<END
must only panic explicitly

import local/streaks

fn main() {
  numbers = [5, 5, 4, 5]
  cleaned = streaks.by_key(numbers, number => number, _ => 1).clean(minimum: 2)
  for run in cleaned.runs { Console.print("{run.items(numbers)}") }
}
END

stet release
test "$(out/main)" = "[5, 5, 4, 5]"
