type Item = Int where 0 <= it < 8

test "it agrees with a list of lists" (steps: List<(List<Item>, Side)>) {
  var partition = Partition.new(8), model: List<List<Int>> = [List.filled_by(8, item => item)]
  for (picked, side) in steps {
    var expected_sizes = List<Int>(), next = List<List<Int>>()
    for item in picked { partition.pick(item, side) }
    known = partition.parts.size
    partition.split(side)
    smaller_sizes = partition.parts[known..].map(part => part.end - part.start)

    for part in model {
      inside = part.filter(item => picked.any(each => each == item))
      outside = part.filter(item => not inside.has(item))
      halves = if side is :front { [inside, outside] } else { [outside, inside] }
      next.append(halves.filter(half => not half.is_empty()))
      if 0 < inside.size < part.size { expected_sizes.push(min(inside.size, outside.size)) }
    }

    model = next
    parts = partition.items.chunks_by(item => partition.part(item))
    expect parts.map(part => part.map(item => Int(item)).sorted()) == model
    expect smaller_sizes.sorted() == expected_sizes.sorted()
    for place, item in partition.items { expect partition.place(item) == place }
  }
}
