// Keeps track of the nodes whose groups have come to lie in more than one part. Each has to be
// handled just once, since its groups then fill whole parts.

import ./groups { Groups }

pub type Pivots {
  pub readonly waiting: List<u32>,
  pub readonly was_added: List<Bool>,
  groups_in_half: List<u32>,
}
  claim every rank in @waiting { rank < @was_added.size and @was_added[rank] }
  claim @groups_in_half.size == @was_added.size and every count in @groups_in_half { count == 0 }

pub fn Pivots.new(size: Size) -> Pivots {
  Pivots {
    waiting: [],
    was_added: List.filled(size, false),
    groups_in_half: List.filled(size, u32(0)),
  }
}

pub fn Pivots.next(edit self) -> u32? {
  claim if result is not none { 0 <= @work_left() < (old self).work_left() }

  @waiting.pop()
}

// Adds the nodes that have a group in this half of a part that was just split, and one outside it.
internal fn Pivots.add_split_nodes(edit self, groups: Groups, half: [u32]) {
  proved require @was_added.size == groups.of_rank.size
  proved require half.size <= groups.count,
    half.all_distinct(group => group),
    every group in half { group < groups.count }
  claim never panics
  claim @follow(old self)
  claim every rank, flag in @was_added {
    flag == ((old @was_added)[rank] or straddles(groups, half, rank))
  }

  count_groups(groups, half, edit @groups_in_half)
  for done, group in half {
    invariant @waiting.size + @was_added.count(flag => not flag) == (old self).work_left()

    members = groups.members.successors(group)
    for seen, rank in members {
      invariant @waiting.size + @was_added.count(flag => not flag) == (old self).work_left()
      invariant every each, flag in @was_added {
        @waiting.has(u32(each)) == ((old @waiting).has(u32(each)) or flag != (old @was_added)[each])
      }

      invariant every each, count in @groups_in_half {
        if count_in(groups, half[..done], each) > 0 or members[..seen].has(u32(each)) {
          count == 0
            and @was_added[each] == ((old @was_added)[each] or straddles(groups, half, each))
        } else {
          count == count_in(groups, half, each) and @was_added[each] == (old @was_added)[each]
        }
      }

      proof counts_show_straddling(groups, half, rank)
      inside = replace(edit @groups_in_half[rank], 0)
      if not @was_added[rank] and 0 < inside < groups.of_rank.of(rank).size {
        @was_added[rank] = true
        @waiting.push(rank)
      }
    }
  }
}

fn count_groups(groups: Groups, half: [u32], edit counts: [u32]) {
  proved require counts.size == groups.of_rank.size, every count in counts { count == 0 }
  proved require half.size <= groups.count, every group in half { group < groups.count }
  claim never panics
  claim every rank, count in counts { count == count_in(groups, half, rank) }

  for done, group in half {
    members = groups.members.successors(group)
    for seen, rank in members {
      invariant every each, count in counts {
        count == count_in(groups, half[..done], each) + Int(members[..seen].has(u32(each)))
      }

      counts[rank] += 1
    }
  }
}

// How many more times `next` could return a node.
pub spec fn Pivots.work_left(self) -> Int { @waiting.size + @was_added.count(flag => not flag) }

// Whether all that has happened since is that nodes were added, and began to wait.
pub spec fn Pivots.follow(self, before: Pivots) -> Bool {
  @was_added.size == before.was_added.size
    and @work_left() == before.work_left()
    and every rank, flag in @was_added {
      (flag or not before.was_added[rank])
        and @waiting.has(u32.wrap(rank))
          == (before.waiting.has(u32.wrap(rank)) or flag != before.was_added[rank])
    }
}

// Whether just the nodes whose groups are in several parts have been added.
pub spec fn Pivots.are_of(self, groups: Groups, starts: [Int]) -> Bool {
  starts.size == groups.count
    and @was_added.size == groups.of_rank.size
    and every rank, flag in @was_added { flag == is_spread(groups, starts, rank) }
}

pub spec fn is_spread(groups: Groups, starts: [Int], rank: Int) -> Bool {
  any a in 0..starts.size {
    any b in 0..starts.size {
      groups.has(a, rank) and groups.has(b, rank) and starts[a] != starts[b]
    }
  }
}

pub spec fn straddles(groups: Groups, half: [u32], rank: Int) -> Bool {
  (any group in half { groups.has(group, rank) })
    and any group in 0..groups.count { groups.has(group, rank) and not half.has(u32(group)) }
}

spec fn count_in(groups: Groups, half: [u32], rank: Int) -> Int {
  half.count(group => groups.has(group, rank))
}

proof fn counts_show_straddling(groups: Groups, half: [u32], rank: Int) {
  require 0 <= rank < groups.of_rank.size,
    half.all_distinct(group => group),
    every group in half { group < groups.count }
  claim straddles(groups, half, rank)
    == (0 < count_in(groups, half, rank) < groups.of_rank.of(rank).size)

  own = groups.of_rank.of(rank)
  inside = half.filter(group => groups.has(group, rank))
  prove every group in inside { own.has(group) }
  pigeonhole(inside, group => group, own)
  if every group in own { half.has(group) } { pigeonhole(own, group => group, inside) }
}
