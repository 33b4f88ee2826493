import ../links { Links }
import ../tests/graphs { net, spider, tent, umbrella }
import ../tests/plain { is_plain_triple }

fn expect_tips(size: Size, pairs: [(Int, Int)], tips: [Int]) {
  links = Links.new(size, pairs)
  for start in 0..size {
    triple = find_triple(links.graph, Sweep.new(links.graph, start))
    expect is_plain_triple(pairs, triple)
    expect [triple.a, triple.b, triple.c].sorted() == tips
  }
}

test "a spider's tips are found, wherever the sweep starts" { expect_tips(7, spider(2), [2, 4, 6]) }

test "an umbrella's tips are found" { expect_tips(7, umbrella(), [0, 4, 6]) }

test "a net's tips are found" {
  size = each(4..20)
  expect_tips(size + 2, net(size), [0, size - 1, size + 1])
}

test "a tent's tips are found" {
  size = each(3..20)
  expect_tips(size + 3, tent(size), [0, size - 1, size + 2])
}

test "long legs give no more than the minimal piece" { expect_tips(151, spider(50), [2, 52, 102]) }
