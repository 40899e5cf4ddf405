// One level of an array. It leads from a slot of the level above it, the parent, and an index on
// its own axis, to one of its own slots. Slots are numbered by parent, and then by index.

import ./sizes { Kind, Width }

pub type Level {
  pub readonly axis: Size,
  pub readonly parent_count: Int,
  pub readonly slot_count: Int,
  form: Form,
}
  claim @parent_count >= 0 and @slot_count >= 0
  claim match @form {
    :dense(width) => @slot_count == @parent_count * width
    :compressed(lists) =>
      @slot_count == lists.indexes.size and @parent_count == lists.offsets.size - 1
  }

type Form = dense(Width) | compressed(Lists)

// The slots under a parent are `offsets[parent]..offsets[parent + 1]`, and `indexes` has the index
// of each slot.
type Lists { offsets: List<Int>, indexes: List<Int> }
  claim @offsets.size > 0 and @offsets[0] == 0 and @offsets[@offsets.size - 1] == @indexes.size
  claim never_falls(@offsets)
  claim rises_under_each_parent(@offsets, @indexes)

spec fn never_falls(offsets: [Int]) -> Bool {
  every j in 0..offsets.size {
    every i in 0..j { offsets[i] <= offsets[j] }
  }
}

spec fn rises_under_each_parent(offsets: [Int], indexes: [Int]) -> Bool {
  every j in 0..indexes.size {
    every i in 0..j {
      if owner(offsets, i) == owner(offsets, j) { indexes[i] < indexes[j] }
    }
  }
}

// The last parent whose slots start at or before this one.
spec fn owner(offsets: [Int], slot: Int) -> Int {
  claim -1 <= result < offsets.size
  claim if result >= 0 { offsets[result] <= slot }
  claim every later in result + 1..offsets.size { offsets[later] > slot }

  start = offsets.last() else return -1
  if start <= slot { offsets.size - 1 } else { owner(offsets[..offsets.size - 1], slot) }
}

// To a claim, a level of either type is just a parent and an index for each slot.
pub spec fn Level.parent_of(self, slot: Int) -> Int {
  claim if 0 <= slot < @slot_count { 0 <= result < @parent_count }

  match @form {
    :dense(width) => slot / width
    :compressed(lists) => owner(lists.offsets, slot)
  }
}

pub spec fn Level.index_of(self, slot: Int) -> Int {
  match @form {
    :dense(width) => slot % width
    :compressed(lists) => lists.indexes.get(slot) else -1
  }
}

pub spec fn Level.leads(self, parent: Int, index: Int, slot: Int) -> Bool {
  0 <= slot < @slot_count and @parent_of(slot) == parent and @index_of(slot) == index
}

// Whether the level can tell all the indexes in `0..count` apart.
pub spec fn Level.has_room_for(self, count: Int) -> Bool {
  match @form {
    :dense(width) => count <= width
    :compressed(_) => true
  }
}

// Whether the level was made for an axis of this width.
pub spec fn Level.fits(self, axis_width: Int) -> Bool {
  match @form {
    :dense(width) => width == axis_width
    :compressed(_) => true
  }
}

// A level, and the slot in it of each row that it was built from.
pub data Built { level: Level, slots: List<Int> }

pub spec fn Built.has_rows(self, parents: [Int], column: [Int]) -> Bool {
  @slots.size == parents.size
    and column.size == parents.size
    and every row in 0..parents.size { @level.leads(parents[row], column[row], @slots[row]) }
}

pub spec fn Built.uses_every_slot(self) -> Bool {
  every slot in 0..@level.slot_count { @slots.has(slot) }
}

// Builds a level for rows that have these parents and indexes, and are sorted by them.
internal fn build(
  axis: Size,
  kind: Kind,
  width: Width,
  parent_count: Int,
  parents: [Int],
  column: [Int],
) -> Built {
  require column.size == parents.size, column.all(index => 0 <= index < width)
  proved require parent_count >= 0 and every parent in parents { 0 <= parent < parent_count }
  claim result.level.axis == axis and result.level.parent_count == parent_count
  claim result.level.kind() == kind and result.level.fits(width)
  claim result.has_rows(parents, column)
  claim if kind == :compressed { result.uses_every_slot() }

  match kind {
    :dense => spread(axis, width, parent_count, parents, column)
    :compressed => compress(axis, parent_count, parents, column)
  }
}

fn spread(axis: Size, width: Width, parent_count: Int, parents: [Int], column: [Int]) -> Built {
  proved require column.size == parents.size and every index in column { 0 <= index < width }
  proved require parent_count >= 0 and every parent in parents { 0 <= parent < parent_count }
  claim result.has_rows(parents, column)

  level = Level { axis, parent_count, slot_count: parent_count * width, form: :dense(width) }
  slots = List.filled_by(column.size, row => parents[row] * width + column[row])
  Built { level, slots }
}

fn compress(axis: Size, parent_count: Int, parents: [Int], column: [Int]) -> Built {
  proved require column.size == parents.size
  proved require parent_count >= 0 and every parent in parents { 0 <= parent < parent_count }
  claim result.level.axis == axis and result.level.parent_count == parent_count
  claim result.level.kind() == :compressed and result.uses_every_slot()
  claim result.has_rows(parents, column)

  var offsets: List<Int> = [0], indexes = List<Int>(), slots = List<Int>()
  for row, index in column {
    invariant if row == 0 {
      offsets.size == 1 and indexes.size == 0
    } else {
      offsets.size == parents[row - 1] + 1 and slots[row - 1] == indexes.size - 1
    }

    // Each new parent starts where the slots so far end, which keeps the offsets in order.
    invariant never_falls(offsets) and every start in offsets { start <= indexes.size }

    // This is what lets a lookup use a binary search.
    invariant rises_under_each_parent(offsets, indexes)
    invariant every r in 0..row {
      0 <= slots[r] < indexes.size
        and owner(offsets, slots[r]) == parents[r]
        and indexes[slots[r]] == column[r]
    }

    parent = parents[row]
    if row == 0 or parent != parents[row - 1] or index != column[row - 1] {
      if row > 0 and (parent, index) < (parents[row - 1], column[row - 1]) {
        panic("rows are sorted before they're stored")
      }

      start_parents(edit offsets, parent + 1, indexes.size)
      indexes.push(index)
    }

    slots.push(indexes.size - 1)
  }

  start_parents(edit offsets, parent_count + 1, indexes.size)
  slot_count = indexes.size
  form = Form.compressed(Lists { offsets, indexes })
  Built { level: Level { axis, parent_count, slot_count, form }, slots }
}

// Adds offsets until there are `count`, for parents whose slots start at `next_slot`.
fn start_parents(edit offsets: List<Int>, count: Int, next_slot: Int) {
  proved require 0 < offsets.size <= count and never_falls(offsets)
  proved require every start in offsets { start <= next_slot }
  claim offsets.size == count and never_falls(offsets) and offsets[0] == old offsets[0]
  claim every start in offsets { start <= next_slot }
  claim if count > old offsets.size { offsets[count - 1] == next_slot }
  claim owner(offsets, next_slot) == count - 1
  claim every slot in 0..next_slot { owner(offsets, slot) == owner(old offsets, slot) }

  offsets.grow_to(count, next_slot)
}

pub fn Level.kind(self) -> Kind {
  match @form {
    :dense(_) => :dense
    :compressed(_) => :compressed
  }
}

pub spec fn Level.model_bytes(self) -> Int {
  if @kind() == :dense { 0 } else { sizes.model_list_bytes(@parent_count, @slot_count) }
}

pub fn Level.bytes(self) -> Int {
  claim result == @model_bytes()

  match @form {
    :dense(_) => 0
    :compressed(lists) =>
      lists.offsets.size * sizes.offset_bytes + lists.indexes.size * sizes.index_bytes
  }
}

// Returns the slot for an index under a parent, if the level has one.
internal fn Level.child(self, parent: Int, index: Int) -> Int? {
  proved require 0 <= parent < @parent_count
  claim if result is some(slot) { @leads(parent, index, slot) }
  claim every slot in 0..@slot_count {
    if @leads(parent, index, slot) { result == slot }
  }

  match @form {
    :dense(width) => if 0 <= index < width { parent * width + index } else { none }
    :compressed(lists) => {
      slot = lists.first_from(parent, index)
      if slot < lists.offsets[parent + 1] and lists.indexes[slot] == index { slot } else { none }
    }
  }
}

// Returns the first slot under a parent whose index is at least this one, or else the end of the
// parent's slots.
fn Lists.first_from(self, parent: Int, index: Int) -> Int {
  claim if 0 <= parent < @offsets.size - 1 {
    @offsets[parent] <= result <= @offsets[parent + 1]
      and every slot in @offsets[parent]..@offsets[parent + 1] {
        (@indexes[slot] < index) == (slot < result)
      }
  }

  start = @offsets[parent]
  start + @indexes[start..@offsets[parent + 1]].partition_point(each => each < index)
}

// The slots `start..end`.
pub data Span { start: Int, end: Int }

pub spec fn Span.has(self, slot: Int) -> Bool { @start <= slot < @end }
pub spec fn Span.is_within(self, count: Int) -> Bool { 0 <= @start <= @end <= count }

// Returns a parent's slots whose indexes are in `from..to`, which has to be within the axis.
pub fn Level.children_between(self, parent: Int, from: Int, to: Int) -> Span {
  claim if 0 <= parent < @parent_count and 0 <= from <= to and @has_room_for(to) {
    result.is_within(@slot_count) and every slot in 0..@slot_count {
      result.has(slot) == (@parent_of(slot) == parent and from <= @index_of(slot) < to)
    }
  }

  match @form {
    :dense(width) => Span { start: parent * width + from, end: parent * width + to }
    :compressed(lists) => Span {
      start: lists.first_from(parent, from),
      end: lists.first_from(parent, to),
    }
  }
}

// Returns all the slots under some parents.
pub fn Level.children_of(self, parents: Span) -> Span {
  claim if parents.is_within(@parent_count) {
    result.is_within(@slot_count)
      and every slot in 0..@slot_count { result.has(slot) == parents.has(@parent_of(slot)) }
  }

  match @form {
    :dense(width) => Span { start: parents.start * width, end: parents.end * width }
    :compressed(lists) => Span {
      start: lists.offsets[parents.start],
      end: lists.offsets[parents.end],
    }
  }
}

// Returns each slot's index.
pub fn Level.indexes_of(self, slots: [Int]) -> List<Int> {
  claim result.size == slots.size
  claim every i, slot in slots { result[i] == @index_of(slot) }

  match @form {
    :dense(width) => slots.map(slot => slot % width)
    :compressed(lists) => slots.map(slot => lists.indexes[slot])
  }
}

// Returns each slot's parent.
pub fn Level.parents_of(self, slots: [Int]) -> List<Int> {
  claim result.size == slots.size
  claim every i, slot in slots { result[i] == @parent_of(slot) }

  match @form {
    :dense(width) => slots.map(slot => slot / width)
    :compressed(lists) => lists.parents_of(slots)
  }
}

fn Lists.parents_of(self, slots: [Int]) -> List<Int> {
  claim result.size == slots.size
  claim every i, slot in slots { result[i] == owner(@offsets, slot) }

  var parents = List<Int>(), parent = 0
  for slot in slots {
    // Slots come in order, so most have the previous one's parent, or the one after it.
    if not @is_under(parent, slot) { parent += 1 }
    if not @is_under(parent, slot) {
      parent = @offsets.partition_point(start => start <= slot) - 1
    }

    parents.push(parent)
  }

  parents
}

fn Lists.is_under(self, parent: Int, slot: Int) -> Bool {
  parent + 1 < @offsets.size and @offsets[parent] <= slot < @offsets[parent + 1]
}
