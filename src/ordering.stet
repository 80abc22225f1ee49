// Puts parents before their young.
import graph

pub data OwnAncestor { position: Size }

// Takes the positions of each bird's parents. Birds with as many generations of descendants stay
// together, which keeps down the pairs that working out a kinship has to visit.
pub fn oldest_first(parents: [List<Int>]) -> List<Size> {
  claim if succeeds { result.all_distinct(position => position) }
  claim if succeeds {
    every position in 0..parents.size { result.has(position) }
  }

  order = graph.Graph.of_lists(parents).reverse_toposort() catch cycle {
    fail OwnAncestor { position: Size(cycle.nodes[0]) }
  }

  var generations_below = List.filled(parents.size, 0)
  for _, young in reverse order {
    for parent in parents[young] {
      generations_below[parent] = max(generations_below[parent], generations_below[young] + 1)
    }
  }

  positions = order.map(position => Size(position))
  proof full_list_is_distinct(positions)
  positions.sorted_by(position => -generations_below[position])
}

// A list of n positions that has each one below n has none twice.
proof fn full_list_is_distinct(positions: [Size]) {
  require every position in 0..positions.size { positions.has(position) }
  claim positions.all_distinct(position => position)

  numbers = positions.map(position => Int(position))
  pigeonhole(range_list(0, positions.size), number => number, numbers)
}
