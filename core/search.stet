// Measures candidate layouts, which are some axis orders with the best level types for each.

import ./prefixes { Counter, are_counts }
import ./rows
import ./sizes { Counts, Kind, ValueBytes }

// Six axes have 720 orders, which take 63 passes over the entries to measure. Each further axis
// would double the passes.
pub const most_axes_for_every_order = 6

// A candidate layout as the package works with it, with its axes by number and the counts that it
// was measured from. Users get it as a `Candidate`, which names them.
pub data Plan { order: List<Int>, counts: List<Counts>, kinds: List<Kind>, bytes: Int }

// Whether this has the best level types for its order, and their size, for entries at these
// coordinates.
pub spec fn Plan.is_best_for(
  self,
  coordinates: [[Int]],
  axis_sizes: [Int],
  value_bytes: Int,
) -> Bool {
  are_counts(@counts, coordinates, axis_sizes, @order)
    and sizes.is_smallest(@counts, @kinds, value_bytes)
    and @bytes == sizes.model_bytes(@counts, @kinds, value_bytes)
}

pub spec fn has_every_order(found: [Plan], rank: Int) -> Bool {
  every order: List<Int> {
    if is_start(order, rank, rank) {
      any each in found { each.order == order }
    }
  }
}

// Whether the smallest come first, and those that tie are as a dictionary would list their orders.
pub spec fn are_ranked(found: [Plan]) -> Bool {
  every j in 0..found.size {
    every i in 0..j {
      found[i].bytes < found[j].bytes
        or (found[i].bytes == found[j].bytes and found[i].order <= found[j].order)
    }
  }
}

// Returns the plans, smallest first.
pub fn ranked_plans(
  edit counter: Counter,
  axis_sizes: [Int],
  value_bytes: ValueBytes,
) -> List<Plan> {
  spec coordinates = old counter.coordinates()
  claim result.size > 0
    and every each in result { each.is_best_for(coordinates, axis_sizes, value_bytes) }
  claim are_ranked(result)
  claim if axis_sizes.size <= 6 { has_every_order(result, axis_sizes.size) }

  orders = orders_to_try(edit counter, axis_sizes.size)
  var found = List<Plan>()
  for done, order in orders {
    invariant counter.coordinates() == coordinates and found.size == done

    found.push(best_for(order, counts_for(edit counter, axis_sizes, order), value_bytes))
  }

  ranked(found)
}

fn ranked(found: [Plan]) -> List<Plan> {
  claim is_permutation(result, found) and are_ranked(result)

  found.sorted_by(plan => (plan.bytes, plan.order[..]))
}

pub fn counts_for(edit counter: Counter, axis_sizes: [Int], order: [Int]) -> List<Counts> {
  claim counter.coordinates() == (old counter).coordinates()
  claim are_counts(result, counter.coordinates(), axis_sizes, order)

  in_use = counter.counts(order)
  List.filled_by(order.size, depth => {
    Counts { width: sizes.width_of(axis_sizes[order[depth]]), in_use: in_use[depth] }
  })
}

pub fn best_for(order: [Int], take counts: List<Counts>, value_bytes: ValueBytes) -> Plan {
  claim result.order == order and result.counts == old counts
  claim sizes.is_smallest(result.counts, result.kinds, value_bytes)
  claim result.bytes == sizes.model_bytes(result.counts, result.kinds, value_bytes)

  kinds = sizes.best_kinds(counts, value_bytes)
  bytes = sizes.layout_bytes(counts, kinds, value_bytes)
    else panic("the best layout is no larger than compressed levels, which fit in an Int")
  Plan { order: copy order, counts, kinds, bytes }
}

fn orders_to_try(edit counter: Counter, rank: Size) -> List<List<Int>> {
  claim counter.coordinates() == (old counter).coordinates()
  claim result.size > 0
  claim if rank <= 6 { has_every_start(result, rank, rank) }

  prove rank > 6 or is_start(range_list(0, rank), rank, rank)
  if rank <= most_axes_for_every_order { return every_order(rank) }

  // With the fewest indexes first, the upper levels stay small. With the most first, short axes
  // that are nearly full end up at the bottom, where they can be dense.
  declared = rows.every_axis(rank)
  in_use = declared.map(axis => counter.count([axis]))

  var orders: List<List<Int>> = [declared]
  orders.push_unique(declared.sorted_by(axis => in_use[axis]))
  orders.push_unique(declared.sorted_by(axis => -in_use[axis]))
  orders
}

// Returns the orders as a dictionary would list them.
fn every_order(rank: Size) -> List<List<Int>> {
  claim has_every_start(result, rank, rank)

  axes = rows.every_axis(rank)
  var orders: List<List<Int>> = [[]]
  for length in 0..rank {
    invariant has_every_start(orders, rank, length)

    spec shorter = orders
    orders = orders.flat_map(start => {
      axes.filter(axis => not start.has(axis)).map(axis => start + [axis])
    })

    prove every order: List<Int> {
      if is_start(order, rank, length + 1) { orders.has(order) }
    } by {
      spec start = order[..length]
      prove is_start(start, rank, length) and shorter.has(start)
      prove axes[order[length]] == order[length] and not start.has(order[length])
      prove axes.filter(axis => not start.has(axis)).has(order[length])
      prove order == start + [order[length]]
      prove axes.filter(axis => not start.has(axis)).map(axis => start + [axis]).has(order)
    }
  }

  orders
}

spec fn has_every_start(orders: [List<Int>], rank: Int, length: Int) -> Bool {
  every order: List<Int> {
    if is_start(order, rank, length) { orders.has(order) }
  }
}

// Whether these are the first `length` axes of some order.
pub spec fn is_start(axes: [Int], rank: Int, length: Int) -> Bool {
  axes.size == length
    and axes.all_distinct(axis => axis)
    and every axis in axes { 0 <= axis < rank }
}
