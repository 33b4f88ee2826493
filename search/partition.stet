// Items in a row that's cut into parts. The order of the parts is settled, and the order inside a
// part isn't yet. To settle more, `pick` some items and then `split` them from the rest of their
// parts, which takes time in proportion to the number picked.

pub type Side = front | back

// A part is `items[start..end]`. Those that are picked have been moved to one side of it.
type Part { start: Int, end: Int, picked_count: Int = 0 }

type Spot { place: u32, part: u32 }

pub type Partition {
  pub readonly items: List<u32>,
  spots: List<Spot>,
  parts: List<Part>,
  parts_with_picks: List<u32> = [],
}

// Puts the items `0..size` in one part.
pub fn Partition.new(size: Size) -> Partition {
  Partition {
    items: List.filled_by(size, item => u32(item)),
    spots: List.filled_by(size, item => Spot { place: u32(item), part: 0 }),
    parts: [Part { start: 0, end: size }],
  }
}

pub fn Partition.place(self, item: Int) -> Int { @spots[item].place }

// A number that the items of one part share. It holds until the next split.
pub fn Partition.part(self, item: Int) -> Int { @spots[item].part }

// Picks an item, unless it's already picked. All picks up to a split, and that split, have to name
// the same side.
pub fn Partition.pick(edit self, item: Int, side: Side) {
  spot = @spots[item]
  edit part = @parts[spot.part]
  target = match side {
    :front => part.start + part.picked_count
    :back => part.end - part.picked_count - 1
  }

  if (if side is :front { spot.place < target } else { spot.place > target }) { return }
  if part.picked_count == 0 { @parts_with_picks.push(spot.part) }
  part.picked_count += 1

  @spots[@items[target]].place = spot.place
  @spots[item].place = u32(target)
  @items.swap(spot.place, target)
}

// Cuts in two each part that has some of its items picked but not all, and passes the smaller half
// to `on_split`. So no item is passed more than log2(size) times.
pub fn Partition.split(edit self, side: Side, on_split: fn([u32])) {
  while @parts_with_picks.pop() is some(number) {
    Part { start, end, picked_count } = @parts[number]
    @parts[number].picked_count = 0
    if picked_count == end - start { continue }

    cut = if side is :front { start + picked_count } else { end - picked_count }
    front = Part { start, end: cut }
    back = Part { start: cut, end }
    (smaller, larger) = if cut - start <= end - cut { (front, back) } else { (back, front) }

    for place in smaller.start..smaller.end { @spots[@items[place]].part = u32(@parts.size) }
    @parts[number] = larger
    @parts.push(smaller)
    on_split(@items[smaller.start..smaller.end])
  }
}
