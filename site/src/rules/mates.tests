test "a bird can't take a second mate until it has parted from the first" {
  var mates = Mates()
  expect mates.pair(1, 2)
  expect not mates.pair(3, 2)
  expect not mates.pair(1, 3)

  mates.part(2)
  expect mates.mate_of(1) is none
  expect mates.pair(3, 2)
  expect mates.mate_of(2) == 3
}

test "a bird can't pair with itself" {
  var mates = Mates()
  expect not mates.pair(4, 4)
}
