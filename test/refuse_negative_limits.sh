#!/bin/sh
# A negative limit panics, which a test can't expect, so this runs a program that passes one.
set -eu

. test/helpers/enter_caller.sh

cat > src/main.stet <<END
import local/streaks

fn main() {
  given = Env.args().map(word => word.to_int() else panic("not a number"))
  own = streaks.Limits {
    minimum: given[0],
    bridge_under: given[1],
    firm_length: given[2],
    support: given[3],
  }

  timeline = streaks.by_key([7], item => item, _ => 1)
  Console.print("{timeline.clean(0, limits: Map.of_pairs([(7, own)])).runs.size}")
}
END

stet build src/main.stet --dev -o caller
test "$(./caller 0 0 0 0)" = 1
for limits in '-1 0 0 0' '0 -1 0 0' '0 0 -1 0' '0 0 0 -1'; do
  if ./caller $limits 2> error; then exit 1; fi
  grep -F '`where` clause' error
done
