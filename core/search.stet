// Measures candidate layouts, which are some axis orders with the best level types for each.

import ./prefixes { Counter, are_counts }
import ./rows
import ./sizes { Counts, Kind, ValueBytes }

// Six axes have 720 orders, which take 63 passes over the entries to measure. Each further axis
// would double the passes.
pub const most_axes_for_every_order = 6

pub data Candidate { order: List<Int>, counts: List<Counts>, kinds: List<Kind>, bytes: Int }

// Returns the candidates, smallest first. In a tie, the order that's nearest to the declared one
// comes first.
pub fn candidates(
  edit counter: Counter,
  axis_sizes: [Int],
  value_bytes: ValueBytes,
) -> List<Candidate> {
  var found = List<Candidate>()
  for order in orders_to_try(edit counter, axis_sizes.size) {
    found.push(best_for(order, counts_for(edit counter, axis_sizes, order), value_bytes))
  }

  found.sort_by_int(candidate => candidate.bytes)
  found
}

pub fn counts_for(edit counter: Counter, axis_sizes: [Int], order: [Int]) -> List<Counts> {
  claim counter.coordinates() == (old counter).coordinates()
  claim are_counts(result, counter.coordinates(), axis_sizes, order)

  in_use = counter.counts(order)
  List.filled_by(order.size, depth => {
    Counts { width: sizes.width_of(axis_sizes[order[depth]]), in_use: in_use[depth] }
  })
}

pub fn best_for(order: [Int], take counts: List<Counts>, value_bytes: ValueBytes) -> Candidate {
  kinds = sizes.best_kinds(counts, value_bytes)
  bytes = sizes.layout_bytes(counts, kinds, value_bytes)
    else panic("the best layout is no larger than compressed levels, which fit in an Int")
  Candidate { order: copy order, counts, kinds, bytes }
}

fn orders_to_try(edit counter: Counter, rank: Size) -> List<List<Int>> {
  if rank <= most_axes_for_every_order { return every_order(rank) }

  // With the fewest indexes first, the upper levels stay small. With the most first, short axes
  // that are nearly full end up at the bottom, where they can be dense.
  declared = rows.every_axis(rank)
  in_use = declared.map(axis => counter.count([axis]))
  var orders: List<List<Int>> = [declared]
  orders.push_unique(declared.sorted_by(axis => in_use[axis]))
  orders.push_unique(declared.sorted_by(axis => -in_use[axis]))
  orders
}

// Returns the orders as a dictionary would list them.
fn every_order(rank: Size) -> List<List<Int>> {
  axes = rows.every_axis(rank)
  var orders: List<List<Int>> = [[]]
  for _ in 0..rank {
    orders = orders.flat_map(start => {
      axes.filter(axis => not start.has(axis)).map(axis => start + [axis])
    })
  }

  orders
}
