#!/bin/sh
# A new program has to be able to rely on each kind of claim that the two calls make, with names of
# each proved type and of its own. Its release proves those claims again, and a proof that only just
# passes here can fail there.
set -eu

package=$PWD
scratch=$(mktemp -d)
trap 'rm -rf "$scratch"' EXIT
mkdir "$scratch/program"
cd "$scratch/program"

# A caller doesn't have the proofs that this machine has kept from earlier versions.
export STET_CACHE="$scratch/cache"

stet new . tool empty
stet add "$package" local/overlaps
cat > src/main.stet <<'END'
import local/overlaps { Answer, InputError }
import local/overlaps/rules { are_in_range, has_bare_loop, has_shortest_paths, is_right }

data Sample { site: Text, number: Int? }

fn by_number(count: Size, pairs: [(Int, Int)]) -> Answer<Int> {
  claim if succeeds { are_in_range(count, pairs) }
  claim if are_in_range(count, pairs) and max(count, pairs.size) <= 1 << 30 { succeeds }
  claim if succeeds { is_right(count, pairs, result) and has_shortest_paths(count, pairs, result) }
  claim if succeeds { (result is :bare_loop(_)) == has_bare_loop(count, pairs) }
  claim if fails InputError(error) and error is :unknown_node(at) { 0 <= at < pairs.size }
  claim never panics
  claim terminates

  overlaps.arrange(count, pairs)
}

fn by_name<Node: Key + Copy>(nodes: [Node], pairs: [(Node, Node)]) -> Answer<Node> {
  claim if succeeds and result is :intervals(intervals) { intervals.size == nodes.size }
  claim if succeeds and result is :bare_loop(names) { names.size >= 4 and nodes.has(names[0]) }
  claim if fails InputError(error) and error is :repeated_node(at) { 0 <= at < nodes.size }
  claim never panics
  claim terminates

  overlaps.arrange_named(nodes, pairs)
}

fn main() {
  sample = Sample { site: "trench", number: none }
  Console.print("{by_number(2, [(0, 1)]) is :intervals(_)}")
  Console.print("{by_name<Int>([7], []) is :intervals(_)}")
  Console.print("{by_name<Str>(["ash"], []) is :intervals(_)}")
  Console.print("{by_name<Text>(["ash"], []) is :intervals(_)}")
  Console.print("{by_name<Int?>([none], []) is :intervals(_)}")
  Console.print("{by_name([sample], [(sample, sample)]) is :intervals(_)}")
}
END

stet release
test "$(out/main)" = "$(printf 'true\ntrue\ntrue\ntrue\ntrue\ntrue')"
