#!/bin/sh
# Releasing a program proves this package's claims again, for that program's labels and without
# the saved proofs. So a proof that only works here would stop a user from shipping.
#
# Each argument is an expression that makes a label from a word.
set -eu
[ $# -gt 0 ] || set -- '"{word}"' '[Int(word.size), 0]'

. test/helpers/enter_caller.sh

for label in "$@"; do
  cat > src/main.stet <<END
import local/streaks

pub type Place = unknown | named(Text) | inside(List<Place>)
pub data Stop { name: Text, floor: Int }

fn main() {
  words = Env.args().map(word => "{word}")
  found = streaks.by_key(words, word => $label, _ => 1)
  cleaned = found.clean(minimum: 2)
  confirmed = found
    .correcting(2, 3, found.runs[1].label)
    .protecting(run => run.start == 0)
    .clean(minimum: 2)
  Console.print("{cleaned.runs.map(run => run.length)} {confirmed.runs.map(run => run.length)}")
}
END

  stet release
  test "$(out/main drive drive walk drive)" = "[4] [2, 2]"
done
