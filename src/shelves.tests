import ./samples { sample }

test "a shelf lists each take once, in the order that they first came" (numbers: List<u8>) {
  var shelf = Shelf(), expected = List<TakeId>()
  for number in numbers + numbers {
    shelf.store(sample(number))
    expected.push_unique(sample(number).id)
  }

  expect shelf.ids == expected
  expect numbers.all(number => shelf.get(sample(number).id) == sample(number))
  expect shelf.get(sample(256).id) is none
}

test "a take is never overwritten" {
  var shelf = Shelf()
  shelf.store(sample(1))
  shelf.store(Take { id: sample(1).id, audio: [0] })
  expect shelf.get(sample(1).id) == sample(1)
}
