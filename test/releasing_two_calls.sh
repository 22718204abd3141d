#!/bin/sh
# Releases a program that forbids every panic and calls only with_room and leader, and runs it.
# slow/releasing_every_call.sh covers the other calls, which take too long for the gate.
set -eu

package=$(pwd)
work=$(mktemp -d)
trap 'rm -rf "$work"' EXIT
stet new "$work/program" tool empty > /dev/null
cd "$work/program"
stet add "$package" local/frost

cat > src/main.stet <<'END'
must not panic

import local/frost { Crystal, Tracker }

fn main() {
  tracker = Tracker.with_room(9, [Crystal { reach: 10, speed: 1 }, Crystal { reach: 3, speed: 3 }])
  if tracker.leader() is some(leader) { Console.print("{leader}") }
}
END

stet release src/main.stet -o program
[ "$(./program)" = 0 ]
