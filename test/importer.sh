#!/bin/sh
# Adds the package to a new program, which then has to release with names of its own type, and again
# with a claim of its own. The package's proofs can pass here and still stop such a release, which
# has to make them again without proofs/found/.
set -eu

package=$PWD
program=$(mktemp -d)
trap 'rm -rf "$program"' EXIT
cd "$program"

stet new . tool empty
stet add "$package" local/overlaps
rm -f src/main.tests
cat > src/main.stet <<'END'
import local/overlaps

data Sample { site: Text, number: Int? }

fn main() {
  a = Sample { site: "trench", number: 1 }
  b = Sample { site: "trench", number: none }
  if overlaps.arrange_named([a, b], [(a, b)]) is :intervals(intervals) {
    for interval in intervals { Console.print("{interval.first} to {interval.last}") }
  }
}
END

stet release
test "$(out/main)" = "$(printf '0 to 0\n0 to 0')"

# These matches have no `else`, so a new case of Answer or InputError would stop them from building.
cat > src/main.stet <<'END'
must only panic explicitly

import local/overlaps

data Sample { site: Text, number: Int? }

fn kind(count: Size) -> Str {
  answer = overlaps.arrange(count, [(0, 1)]) catch error {
    return match error {
      :unknown_node(_) | :repeated_node(_) | :too_large => "error"
    }
  }

  match answer {
    :intervals(_) => "intervals"
    :bare_loop(_) | :triple(_) => "refusal"
  }
}

fn main() {
  a = Sample { site: "trench", number: 1 }
  b = Sample { site: "trench", number: none }
  if overlaps.arrange_named_with_orders([a, b], [], [(b, a)]) is :timeline(timeline) {
    Console.print("{kind(1)} {kind(2)} {timeline.verdict(a, b)}")
  }
}
END

report=$(stet release 2>&1) || { echo "$report"; exit 1; }
test "$(out/main)" = "error intervals after"

# With no claims of its own, it should have proved its `must` line, and none of the package's claims.
echo "$report" | grep '^Proved  *that your own code only panics'

# Any claim makes a release prove part of the search, even one that isn't about the package.
cat > src/main.stet <<'END'
import local/overlaps

fn half(count: Size) -> Int {
  claim result <= count

  count / 2
}

fn main() {
  if overlaps.arrange(half(4), [(0, 1)]) is :intervals(intervals) {
    Console.print("{intervals.size} intervals")
  }
}
END

stet release
test "$(out/main)" = "2 intervals"

# A caller's claim can rely on those of `fit_to_width`.
cat > src/main.stet <<'END'
import local/overlaps { Interval }

fn margins(intervals: [Interval], width: Int) -> List<Int> {
  claim if succeeds { result.all(margin => 0 <= margin < width) }
  claim never panics

  overlaps.fit_to_width(intervals, width).map(bar => width - 1 - bar.last)
}

fn main() {
  if overlaps.arrange(3, [(0, 1), (1, 2)]) is :intervals(intervals) {
    Console.print("{margins(intervals, 10)}")
  }
}
END

stet release
test "$(out/main)" = "[5, 0, 0]"

# A caller that only fits needs no claims to show that it never panics and always ends.
cat > src/main.stet <<'END'
must not panic
must terminate

import local/overlaps { Interval }

fn main() {
  count = Env.args().size
  bars = overlaps.fit_to_width([Interval { first: 0, last: count }], count + 3)
  Console.print("{bars.size} bar")
}
END

stet release
test "$(out/main)" = "1 bar"
