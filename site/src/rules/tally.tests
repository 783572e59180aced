// The ranks that are left out have nothing.
pub fn tally_of(counts: [Int]) -> Tally {
  var tally = Tally {}
  for rank, count in counts { tally.of[rank] = count }
  tally
}

test "units are split in proportion, and those left over go to the largest remainders" {
  expect tally_of([7, 20, 13]).split(8) == tally_of([1, 4, 3])
  expect tally_of([0, 400, 600]).split(1) == tally_of([0, 0, 1])
  expect tally_of([7, 20, 13]).split(40) == tally_of([7, 20, 13])
}

test "a tie for a unit goes to the older ground, and no ground gets two of those left over" {
  expect tally_of([0, 5, 5]).split(1) == tally_of([0, 1, 0])
  expect tally_of([1, 1, 1, 1, 1, 1, 1]).split(6) == tally_of([1, 1, 1, 1, 1, 1, 0])
}

test "the deepest litter is split exactly" {
  expect tally_of([499_999_999, 500_000_001]).split(999_999_999)
    == tally_of([499_999_999, 500_000_000])
}

test "the leader has the most, and is the oldest of any that tie" {
  expect tally_of([4, 0, 5, 0, 0, 0, 6]).leader() == 6
  expect tally_of([4, 5, 5]).leader() == 1
  expect tally_of([5, 5]).leader() == unmarked and Tally {}.leader() == unmarked
}

test "a retired ground's count passes to Unmarked, and the younger grounds move up" {
  var tally = tally_of([1, 2, 4, 8, 16, 32, 64])
  tally.retire(2)
  expect tally == tally_of([5, 2, 8, 16, 32, 64, 0])
}
