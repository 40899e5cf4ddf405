test "a compressed level lists the indexes in use under each parent" {
  built = build(0, :compressed, 10, 5, [1, 1, 1, 3], [2, 2, 7, 0])
  expect built.level.form == :compressed(Lists { offsets: [0, 0, 2, 2, 3, 3], indexes: [2, 7, 0] })
  expect built.slots == [0, 0, 1, 2]
  expect built.level.child(1, 7) == 1

  // The next parent's first index isn't mistaken for one of this parent's.
  expect built.level.child(2, 0) is none and built.level.child(1, 8) is none
  expect built.level.parents_of([0, 1, 2]) == [1, 1, 3]
}

test "a dense level has a slot for every index under each parent" {
  built = build(0, :dense, 10, 5, [1, 1, 1, 3], [2, 2, 7, 0])
  expect built.level.slot_count == 50 and built.slots == [12, 12, 17, 30]
  expect built.level.child(4, 9) == 49 and built.level.child(1, 10) is none
  expect built.level.parents_of([12, 49]) == [1, 4] and built.level.indexes_of([12, 49]) == [2, 9]
}
