#!/bin/sh
# Like importer_claims.sh, for the calls that take orders. Run it from the project's top.
set -eu

package=$PWD
scratch=$(mktemp -d)
trap 'rm -rf "$scratch"' EXIT
mkdir "$scratch/program"
cd "$scratch/program"
export STET_CACHE="$scratch/cache"

stet new . tool empty
stet add "$package" local/overlaps
cat > src/main.stet <<'END'
import local/overlaps { Interval, OrderedAnswer, Verdict }
import local/overlaps/chart_rules { count_points }
import local/overlaps/order_rules { is_conflict, is_right_verdict, is_solution }

data Sample { site: Text, number: Int? }

fn arranged(count: Size, pairs: [(Int, Int)], orders: [(Int, Int)]) -> OrderedAnswer {
  claim if succeeds and result is :timeline(timeline) {
    is_solution(count, pairs, orders, timeline.intervals())
  }

  claim if succeeds and result is :conflict(found) { is_conflict(count, pairs, orders, found) }

  overlaps.arrange_with_orders(count, pairs, orders)
}

fn by_number(count: Size, pairs: [(Int, Int)], orders: [(Int, Int)]) -> Verdict? {
  claim if succeeds and result is some(told) { is_right_verdict(count, pairs, orders, 0, 1, told) }
  claim never panics
  claim terminates

  :timeline(timeline) = overlaps.arrange_with_orders(count, pairs, orders) else return none
  timeline.verdict(0, 1)
}

fn by_name<Node: Key + Copy>(nodes: [Node], orders: [(Node, Node)], a: Node, b: Node) -> Verdict? {
  claim if succeeds and result is some(_) { nodes.has(a) and nodes.has(b) }
  claim never panics
  claim terminates

  :timeline(timeline) = overlaps.arrange_named_with_orders(nodes, [], orders) else return none
  timeline.verdict(a, b)
}

fn with_all<Node: Key + Copy>(nodes: [Node], orders: [(Node, Node)], a: Node) -> List<Verdict>? {
  claim if succeeds and result is some(told) { nodes.has(a) and told.size == nodes.size }
  claim never panics
  claim terminates

  :timeline(timeline) = overlaps.arrange_named_with_orders(nodes, [], orders) else return none
  timeline.verdicts(a)
}

// A site's whole list is refused on a page with fewer columns than it has points.
fn points_of_chart(count: Int, orders: [(Int, Int)], width: Int) -> List<Interval>? {
  claim if succeeds and result is some(intervals) { count_points(intervals) <= width }
  claim never panics

  :timeline(timeline) = overlaps.arrange_with_orders(count, [], orders) else return none
  _ = overlaps.fit_to_width(timeline.intervals(), width)
  copy timeline.intervals()
}

fn main() {
  a = Sample { site: "trench", number: 1 }
  b = Sample { site: "trench", number: none }
  Console.print("{arranged(2, [(0, 1)], [(0, 1)]) is :conflict(_)}")
  Console.print("{by_number(2, [], [(1, 0)]) is some(:after)}")
  Console.print("{by_name<Str>(["ash", "elm"], [], "ash", "elm") is some(:open)}")
  Console.print("{by_name([a, b], [(a, b)], a, b) is some(:before)}")
  Console.print("{with_all([a, b], [(a, b)], a) is some([:overlap, :before])}")
  Console.print("{points_of_chart(2, [(1, 0)], 2) is some(_)}")
}
END

stet release
test "$(out/main)" = "$(printf 'true\ntrue\ntrue\ntrue\ntrue\ntrue')"
