// Items in a row that's cut into parts. The order of the parts is settled, and the order inside a
// part isn't yet. To settle more, `pick` some items and then `split` them from the rest of their
// parts, which takes time in proportion to the number picked.

import ../rules { max_size }

pub type Side = front | back

// A part is `items[start..end]`. Those that are picked have been moved to one side of it.
pub data Part { start: Int, end: Int, picked_count: Int = 0 }

type Spot { place: u32, part: u32 }

pub type Partition {
  pub readonly items: List<u32>,
  spots: List<Spot>,
  pub readonly parts: List<Part>,
  parts_with_picks: List<u32> = [],
}
  claim is_row(@items, @spots), is_cut_into(@spots, @parts)
  claim lists_picks(@parts, @parts_with_picks)

// Puts the items `0..size` in one part.
internal fn Partition.new(size: Size) -> Partition {
  proved require size <= max_size
  claim never panics
  claim result.items.size == size
  claim every item in 0..size { result.part_of(item) == Part { start: 0, end: size } }

  Partition {
    items: List.filled_by(size, item => u32(item)),
    spots: List.filled_by(size, item => Spot { place: u32(item), part: 0 }),
    parts: [Part { start: 0, end: size }],
  }
}

internal fn Partition.place(self, item: Int) -> Int {
  proved require 0 <= item < @items.size

  @spots[item].place
}

// The position in `parts` of an item's part. It holds until the next split.
internal fn Partition.part(self, item: Int) -> Int {
  proved require 0 <= item < @items.size

  @spots[item].part
}

// Picks an item, unless it's already picked. All picks up to a split, and that split, have to name
// the same side.
internal fn Partition.pick(edit self, item: Int, side: Side) {
  proved require 0 <= item < @items.size
  claim never panics
  claim @items.size == old @items.size
  claim every other in 0..@items.size {
    @part_of(other).start == (old self).part_of(other).start
      and @part_of(other).end == (old self).part_of(other).end
  }

  claim every other in 0..@items.size {
    @is_picked(other, side) == (other == item or (old self).is_picked(other, side))
  }

  claim every other in 0..@items.size { @part(other) == (old self).part(other) }

  claim @part_of(item).picked_count <= (old self).part_of(item).picked_count + 1

  spot = @spots[item]
  edit part = @parts[spot.part]
  target = match side {
    :front => part.start + part.picked_count
    :back => part.end - part.picked_count - 1
  }

  if (if side is :front { spot.place < target } else { spot.place > target }) { return }
  if part.picked_count == 0 { @parts_with_picks.push(spot.part) }
  part.picked_count += 1

  @spots[@items[target]].place = spot.place
  @spots[item].place = u32(target)
  @items.swap(spot.place, target)
}

// Cuts in two each part that has some of its items picked but not all. The smaller halves are added
// to the end of `parts`, so no item is in a new part more than log2(size) times.
pub fn Partition.split(edit self, side: Side) {
  claim never panics
  claim terminates
  claim @items == old @items and @parts.size >= old @parts.size
  claim every item in 0..@items.size {
    @part(item) == (old self).part(item) or @part(item) >= old @parts.size
  }

  claim every item in 0..@items.size {
    @part_of(item) == half_at((old self).part_of(item), side, (old self).place(item))
  }

  spec at_first = self
  while @parts_with_picks.pop() is some(number) {
    invariant is_row(@items, @spots), is_cut_into(@spots, @parts)
    invariant lists_picks(@parts, @parts_with_picks), @parts.size >= at_first.parts.size

    invariant every item, spot in @spots {
      half_at(@parts[spot.part], side, spot.place)
        == half_at(at_first.part_of(item), side, spot.place)
    }

    Part { start, end, picked_count } = @parts[number]
    @parts[number].picked_count = 0
    if picked_count == end - start { continue }

    cut = if side is :front { start + picked_count } else { end - picked_count }
    front = Part { start, end: cut }
    back = Part { start: cut, end }
    (smaller, larger) = if cut - start <= end - cut { (front, back) } else { (back, front) }

    spec before = @spots
    for place in smaller.start..smaller.end {
      invariant @spots.size == before.size and every item, spot in @spots {
        spot.place == before[item].place
          and spot.part
            == if smaller.start <= spot.place < place { @parts.size } else { before[item].part }
      }

      @spots[@items[place]].part = u32(@parts.size)
    }

    @parts[number] = larger
    @parts.push(smaller)
  }
}

pub spec fn Partition.part_of(self, item: Int) -> Part { @parts[@spots[item].part] }

// Whether an item is picked, if the picks were for this side.
pub spec fn Partition.is_picked(self, item: Int, side: Side) -> Bool {
  part = @part_of(item)
  if side is :front {
    @spots[item].place < part.start + part.picked_count
  } else {
    @spots[item].place >= part.end - part.picked_count
  }
}

pub spec fn Partition.has_no_picks(self) -> Bool {
  every item in 0..@items.size { @part_of(item).picked_count == 0 }
}

// Where each item's part starts, which says all that's settled about their order.
pub spec fn Partition.starts(self) -> [Int] {
  claim result.size == @items.size and every item, start in result { start == @part_of(item).start }

  range_list(0, @items.size).map(item => @part_of(item).start)
}

// What a split leaves of a part around one of its places.
pub spec fn half_at(part: Part, side: Side, place: Int) -> Part {
  cut = if side is :front { part.start + part.picked_count } else { part.end - part.picked_count }
  if place < cut {
    Part { start: part.start, end: cut }
  } else {
    Part { start: cut, end: part.end }
  }
}

// Each item is in the row once, at the place that its spot gives.
spec fn is_row(items: [u32], spots: [Spot]) -> Bool {
  spots.size == items.size
    and items.size <= max_size
    and (every place, item in items { item < items.size and spots[item].place == place })
    and every item, spot in spots { spot.place < items.size and items[spot.place] == item }
}

// Each item is inside the part that its spot gives, and no other. No part is empty unless the row
// is.
spec fn is_cut_into(spots: [Spot], parts: [Part]) -> Bool {
  parts.sum(part => part.end - part.start) == spots.size
    and (every part in parts {
      0 <= part.start
        and part.end <= spots.size
        and 0 <= part.picked_count <= part.end - part.start
        and (part.start < part.end or spots.size == 0)
    })
    and (every spot in spots { spot.part < parts.size })
    and every number, part in parts {
      every spot in spots {
        (spot.part == number) == (part.start <= spot.place < part.end)
      }
    }
}

// Each part that has picks is listed once, and no other is.
spec fn lists_picks(parts: [Part], numbers: [u32]) -> Bool {
  numbers.all_distinct(number => number)
    and (every number in numbers { number < parts.size and parts[number].picked_count > 0 })
    and every number, part in parts {
      if part.picked_count > 0 {
        any each in numbers { each == number }
      }
    }
}
