// One level of an array. It leads from a slot of the level above it, the parent, and an index on
// its own axis, to one of its own slots. Slots are numbered by parent, and then by index.

import ./sizes { Kind, Width }

pub type Level { pub readonly axis: Size, pub readonly slot_count: Int, form: Form }

type Form = dense(Width) | compressed(Lists)

// The slots under a parent are `offsets[parent]..offsets[parent + 1]`, and `indexes` has the index
// of each slot.
type Lists { offsets: List<Int>, indexes: List<Int> }

// A level, and the slot in it of each row that it was built from.
pub data Built { level: Level, slots: List<Int> }

// Builds a level for rows that have these parents and indexes, and are sorted by them.
pub fn build(
  axis: Size,
  kind: Kind,
  width: Width,
  parent_count: Int,
  parents: [Int],
  column: [Int],
) -> Built {
  require column.size == parents.size

  match kind {
    :dense => Built {
      level: Level { axis, slot_count: parent_count * width, form: :dense(width) },
      slots: List.filled_by(column.size, row => parents[row] * width + column[row]),
    }
    :compressed => compress(axis, parent_count, parents, column)
  }
}

fn compress(axis: Size, parent_count: Int, parents: [Int], column: [Int]) -> Built {
  var offsets: List<Int> = [0], indexes = List<Int>(), slots = List<Int>()
  for row, index in column {
    parent = parents[row]
    if row == 0 or parent != parents[row - 1] or index != column[row - 1] {
      offsets.grow_to(parent + 1, indexes.size)
      indexes.push(index)
    }

    slots.push(indexes.size - 1)
  }

  offsets.grow_to(parent_count + 1, indexes.size)
  slot_count = indexes.size
  Built { level: Level { axis, slot_count, form: :compressed(Lists { offsets, indexes }) }, slots }
}

pub fn Level.kind(self) -> Kind {
  match @form {
    :dense(_) => :dense
    :compressed(_) => :compressed
  }
}

pub fn Level.bytes(self) -> Int {
  match @form {
    :dense(_) => 0
    :compressed(lists) =>
      lists.offsets.size * sizes.offset_bytes + lists.indexes.size * sizes.index_bytes
  }
}

// Returns the slot for an index under a parent, if the level has one.
pub fn Level.child(self, parent: Int, index: Int) -> Int? {
  match @form {
    :dense(width) => if 0 <= index < width { parent * width + index } else { none }
    :compressed(lists) => {
      slot = lists.first_from(parent, index)
      if slot < lists.offsets[parent + 1] and lists.indexes[slot] == index { slot } else { none }
    }
  }
}

// Returns the first slot under a parent whose index is at least this one, or else the end of the
// parent's slots.
fn Lists.first_from(self, parent: Int, index: Int) -> Int {
  start = @offsets[parent]
  start + @indexes[start..@offsets[parent + 1]].partition_point(each => each < index)
}

// The slots `start..end`.
pub data Span { start: Int, end: Int }

// Returns a parent's slots whose indexes are in `from..to`, which has to be within the axis.
pub fn Level.children_between(self, parent: Int, from: Int, to: Int) -> Span {
  match @form {
    :dense(width) => Span { start: parent * width + from, end: parent * width + to }
    :compressed(lists) => Span {
      start: lists.first_from(parent, from),
      end: lists.first_from(parent, to),
    }
  }
}

// Returns all the slots under some parents.
pub fn Level.children_of(self, parents: Span) -> Span {
  match @form {
    :dense(width) => Span { start: parents.start * width, end: parents.end * width }
    :compressed(lists) => Span {
      start: lists.offsets[parents.start],
      end: lists.offsets[parents.end],
    }
  }
}

// Returns each slot's index.
pub fn Level.indexes_of(self, slots: [Int]) -> List<Int> {
  match @form {
    :dense(width) => slots.map(slot => slot % width)
    :compressed(lists) => slots.map(slot => lists.indexes[slot])
  }
}

// Returns each slot's parent.
pub fn Level.parents_of(self, slots: [Int]) -> List<Int> {
  match @form {
    :dense(width) => slots.map(slot => slot / width)
    :compressed(lists) => lists.parents_of(slots)
  }
}

fn Lists.parents_of(self, slots: [Int]) -> List<Int> {
  var parents = List<Int>(), parent = 0
  for slot in slots {
    // Slots come in order, so most have the previous one's parent, or the one after it.
    if not @is_under(parent, slot) { parent += 1 }
    if not @is_under(parent, slot) {
      parent = @offsets.partition_point(start => start <= slot) - 1
    }

    parents.push(parent)
  }

  parents
}

fn Lists.is_under(self, parent: Int, slot: Int) -> Bool {
  parent + 1 < @offsets.size and @offsets[parent] <= slot < @offsets[parent + 1]
}
