// Works out slowly whether any arrangement fits some pairs and keeps some orders, by trying every
// order in which the nodes could begin. It calls nothing of the package's.

import ../order_rules { Verdict }

// A set of nodes has a bit for each.
pub type OrderModel { neighbors: List<Int> }

pub fn OrderModel.new(size: Size, pairs: [(Int, Int)]) -> OrderModel {
  var neighbors = List.filled(size, 0)
  for (a, b) in pairs {
    neighbors[a] |= 1 << b
    neighbors[b] |= 1 << a
  }

  OrderModel { neighbors }
}

// A node ends as soon as all its neighbors have begun. One may begin if it's linked to all that are
// still going, and all that are ordered before it have ended.
pub fn OrderModel.can_keep(self, orders: [(Int, Int)]) -> Bool {
  var needs = List.filled(@neighbors.size, 0)
  for (a, b) in orders { needs[b] |= 1 << a }

  var seen = Set<Int>(), waiting: List<Int> = [0]
  while waiting.pop() is some(begun) {
    if begun == (1 << @neighbors.size) - 1 { return true }

    var ended = 0
    for node, linked in @neighbors {
      if (linked & ~begun) == 0 { ended |= begun & (1 << node) }
    }

    for node, linked in @neighbors {
      next = begun | (1 << node)
      if (begun & ~ended & ~linked) != 0 or (needs[node] & ~ended) != 0 or seen.has(next) {
        continue
      }

      seen.add(next)
      waiting.push(next)
    }
  }

  false
}

pub fn OrderModel.is_conflict(self, orders: [(Int, Int)], positions: [Int]) -> Bool {
  shown = positions.map(at => orders[at])
  for i, at in positions {
    if orders.find(orders[at]) != at or (i > 0 and positions[i - 1] >= at) { return false }
    if not @can_keep(shown[..i] + shown[i + 1..]) { return false }
  }

  not @can_keep(shown)
}

// The orders have to be ones that can be kept.
pub fn OrderModel.verdict(self, orders: [(Int, Int)], a: Int, b: Int) -> Verdict {
  match (@can_keep(orders + [(a, b)]), @can_keep(orders + [(b, a)])) {
    (true, true) => :open
    (true, false) => :before
    (false, true) => :after
    (false, false) => :overlap
  }
}
