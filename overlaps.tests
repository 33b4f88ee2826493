import random
import ./tests/graphs {
  FewNode, chain, each_graph, few, grown, net, plain_pairs, random_chordal, random_overlaps, ring,
  shuffled, spider, tent, umbrella,
}
import ./tests/model { Kind, Model, kind_of }
import ./tests/plain { is_plain_answer }

// Holds an answer to SPEC.md, and to what else README.md says of it.
fn expect_right(size: Size, pairs: [(Int, Int)], answer: Answer<Int>) {
  model = Model.new(size, pairs)
  expect is_plain_answer(size, pairs, answer)
  expect kind_of(answer) == model.kind()
  expect model.has_shortest_paths(answer)
  expect model.has_a_point_for_each_group(answer)
}

fn judged_kind(size: Size, pairs: [(Int, Int)]) -> Kind {
  answer = arrange(size, pairs)
  expect_right(size, pairs, answer)
  kind_of(answer)
}

expect arrange(0, []) == :intervals([])
expect arrange(1, [(0, 0)]) == :intervals([Interval { first: 0, last: 0 }])
expect arrange(2, [(0, 1), (1, 2)]) fails :unknown_node(1)

// The counts follow from sequences A005215 and A058862 in the OEIS.
test "every graph of six nodes gets a right answer of the right kind" {
  var fits = 0, loops = 0, triples = 0
  each_graph(6, pairs => {
    match judged_kind(6, pairs) {
      :intervals => fits += 1
      :bare_loop => loops += 1
      :triple => triples += 1
    }
  })

  expect (fits, loops, triples) == (17_914, 32_768 - 18_154, 18_154 - 17_914)
}

test "repeated pairs, flipped pairs and nodes paired with themselves do no harm" (
  drawn: List<(FewNode, FewNode)>,
) {
  _ = judged_kind(few, plain_pairs(drawn))
}

test "the overlaps of real intervals are never refused" (seed: u64, size: u8) {
  var rng = random.new(seed)
  pairs = random_overlaps(edit rng, size / 3)
  answer = arrange(size / 3, pairs)
  expect answer is :intervals(_) and is_plain_answer(size / 3, pairs, answer)
}

test "real overlaps with one pair lost and one made up get a right answer" (seed: u64) {
  var rng = random.new(seed), pairs = random_overlaps(edit rng, 40)
  if not pairs.is_empty() { _ = pairs.swap_remove(rng.below(pairs.size)) }
  pairs.push((rng.below(40), rng.below(40)))
  _ = judged_kind(40, pairs)
}

test "a graph whose long loops all have shortcuts gets intervals or a triple" {
  var rng = random.new(1), fits = 0, triples = 0
  for _ in 0..2_000 {
    size = 7 + rng.below(30)
    tidy = random_chordal(edit rng, size)
    pairs = shuffled(edit rng, size, tidy)
    answer = arrange(size, pairs)
    expect is_plain_answer(size, pairs, answer)
    if answer is :intervals(_) { fits += 1 }
    if answer is :triple(_) { triples += 1 }
  }

  expect fits + triples == 2_000 and fits > 200 and triples > 200
}

// The nodes that are added give each path longer rivals.
test "another order of the nodes and pairs gives the same kind of answer, with shortest paths" (
  seed: u64,
) {
  var rng = random.new(seed)
  (core_size, core) =
    each((7, spider(2)), (7, umbrella()), (8, net(6)), (8, tent(5)), (7, ring(7)), (7, chain(7)))
  size = core_size + rng.below(12)
  pairs = grown(edit rng, core_size, core, size)
  kind = judged_kind(size, pairs)
  for _ in 0..3 {
    expect judged_kind(size, shuffled(edit rng, size, pairs)) == kind
  }
}

test "a graph with both kinds of evidence gets the loop" {
  pairs = spider(2) + ring(4).map(((a, b)) => (a + 7, b + 7))
  expect arrange(11, pairs) is :bare_loop(nodes) and nodes.sorted() == [7, 8, 9, 10]
}

expect arrange_named(["ash", "elm"], [("ash", "elm"), ("oak", "ash")]) fails :unknown_node(1)
expect arrange_named(["ash", "elm"], [("ash", "Elm")]) fails :unknown_node(0)
expect arrange_named(["ash", "elm", "ash"], []) fails :repeated_node(2)

test "intervals come in the order of the names, and a node with no pairs gets one too" {
  names: List<Text> = ["oak", "lone", "ash"]
  pairs: List<(Text, Text)> = [("ash", "oak")]
  expect arrange_named(names, pairs) is :intervals(intervals)
    and is_plain_answer(3, [(2, 0)], :intervals(intervals))
}

// The names are numbers here, but not the nodes' positions, so that the plain judges can read them.
test "evidence is given in the caller's names" {
  names = [60, 50, 40, 30, 20, 10, 0]
  pairs = each(spider(2), ring(7)).map(((a, b)) => (10 * a, 10 * b))
  answer = arrange_named(names, pairs)
  expect answer is not :intervals(_) and is_plain_answer(7, pairs, answer)
}

// With so few names, a generated list often repeats one or lacks one.
table Tree | title: Str {
  ash      | "ash"
  elm      | "elm"
  oak      | "oak"
  capital  | "Ash"
  accent   | "åsh"
  blank    | ""
}

test "a repeated name is reported first, and then the first pair with an unknown one" (
  listed: List<Tree>,
  drawn: List<(Tree, Tree)>,
) {
  every_name = listed.map(tree => tree.title)
  names = each(every_name, Set.of(every_name).keys())
  pairs = drawn.map(((a, b)) => (a.title, b.title))
  if List.filled_by(names.size, at => names[..at].has(names[at])).find(true) is some(at) {
    expect arrange_named(names, pairs) fails :repeated_node(found) and found == at
  } else if pairs.find_where(((a, b)) => not (names.has(a) and names.has(b))) is some(at) {
    expect arrange_named(names, pairs) fails :unknown_node(found) and found == at
  } else {
    expect arrange_named(names, pairs) succeeds
  }
}

// The claims aren't proved for keys of this type.
data Sample { site: Text, number: Int }

test "names of a caller's own type get a right answer, in any order" (seed: u64) {
  var rng = random.new(seed)
  core = each(spider(2), ring(7), chain(7))
  pairs = grown(edit rng, 7, core, 12)
  var names = List.filled_by(12, number => Sample { site: "trench {number % 3}", number })
  named_pairs = pairs.map(((a, b)) => (names[a], names[b]))
  rng.shuffle(edit names)

  answer: Answer<Int> = match arrange_named(names, named_pairs) {
    :intervals(intervals) =>
      :intervals(names.sorted_indexes((a, b) => a.number < b.number).map(at => intervals[at]))
    :bare_loop(nodes) => :bare_loop(nodes.map(name => name.number))
    :triple(triple) => :triple(Triple {
      a: triple.a.number,
      b: triple.b.number,
      c: triple.c.number,
      a_to_b: triple.a_to_b.map(name => name.number),
      b_to_c: triple.b_to_c.map(name => name.number),
      c_to_a: triple.c_to_a.map(name => name.number),
    })
  }

  expect_right(12, pairs, answer)
}

// If no interval began at a point, or none ended there, its group would be part of one beside it.
test "the line has no spare points" (seed: u64) {
  var rng = random.new(seed)
  :intervals(intervals) = arrange(30, random_overlaps(edit rng, 30)) else panic("refused")
  firsts = Set.of(intervals.map(interval => interval.first))
  expect firsts == Set.of(intervals.map(interval => interval.last))
  expect firsts == Set.of(List.filled_by(firsts.size, point => point))
}
