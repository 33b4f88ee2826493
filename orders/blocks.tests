import ../tests/intervals { intervals_of }

// A rigid block is drawn in square brackets, and any other in round ones.
fn Blocks.drawn(self, at: Int = 0) -> Text {
  block = @all[at]
  if block.first == block.last { return "{block.first}" }

  var children = List<Text>()
  for child in at + 1..@all.size {
    if @all[child].parent == at { children.push(@drawn(child)) }
  }

  if block.is_rigid { "[{children.join(" ")}]" } else { "({children.join(" ")})" }
}

// Each point also gets an interval of its own, so that it's a whole group.
fn with_points(count: Size, longer: [(Int, Int)]) -> Blocks {
  Blocks.new(intervals_of(List.filled_by(count, point => (point, point)) + longer))
}

expect Blocks.new([]).drawn() == "0"
expect with_points(3, []).drawn() == "(0 1 2)"
expect with_points(3, [(0, 2), (0, 2)]).drawn() == "(0 1 2)"
expect with_points(3, [(0, 1), (1, 2)]).drawn() == "[0 1 2]"
expect with_points(4, [(0, 1), (0, 2)]).drawn() == "(((0 1) 2) 3)"
expect with_points(6, [(0, 3), (2, 5)]).drawn() == "[(0 1) (2 3) (4 5)]"
expect with_points(6, [(0, 3), (1, 2), (2, 3), (1, 4)]).drawn() == "([0 [1 2 3] 4] 5)"

test "every two points of a rigid block are decided by its ends" {
  blocks = with_points(4, [(0, 1), (1, 2), (2, 3)])
  expect blocks.deciding(1, 2) == (blocks.of_point[0], blocks.of_point[3])
  expect blocks.deciding(2, 0) == (blocks.of_point[3], blocks.of_point[0])
}

test "a climb stops at the right block, however many it skips" {
  blocks = with_points(40, List.filled_by(40, last => (0, last)))
  for other in 1..40 {
    for point in 0..other {
      side = blocks.all[blocks.side(point, other)]
      expect (side.first, side.last) == (0, other - 1)
    }
  }
}
