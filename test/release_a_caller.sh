#!/bin/sh
# Releasing a program proves this package's claims again, for that program's labels and without
# the saved proofs. So a proof that only works here would stop a user from shipping.
set -eu

package=$PWD
caller=$(mktemp -d)
trap 'rm -rf "$caller"' EXIT
cd "$caller"

stet new . tool empty --name caller
stet add "$package" local/streaks
cat > src/main.stet <<'END'
import local/streaks

fn main() {
  cleaned = streaks.by_key(Env.args(), word => "{word}", _ => 1).clean(minimum: 2)
  for run in cleaned.runs { Console.print("{run.label} for {run.length}") }

  by_cell = streaks.by_key(Env.args(), word => [Int(word.size), 0], _ => 1).clean(minimum: 2)
  Console.print("{by_cell.relabeled.size} relabeled")
}
END

stet release
test "$(out/main drive drive walk drive)" = "drive for 4
1 relabeled"
