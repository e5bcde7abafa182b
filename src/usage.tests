import random

test "the first time over a limit is the one that counting each millisecond finds" (seed: u64) {
  var pick = random.new(seed), usage = Usage(), counted = List.filled(100, 0)
  offset = each(earliest, -50, 3_600_000, latest - 100)
  for _ in 0..30 {
    (from, to, amount) = (pick.between(0, 100), pick.between(0, 100), pick.below(4))
    limit = pick.between(-1, 12)
    expected =
      List.filled_by(100, at => at).first_where(at => from <= at < to and counted[at] > limit)
    expect usage.first_over(offset + from, offset + to, limit) == expected.map(at => offset + at)

    usage.add(offset + from, offset + to, amount)
    for at in from..to { counted[at] += amount }
  }
}

test "a short period counts on top of one that covers all time" {
  var usage = Usage()
  usage.add(7, 8, 1)
  usage.add(earliest, latest, 5)
  expect usage.first_over(earliest, latest, 4) == earliest
  expect usage.first_over(earliest, latest, 5) == 7
  expect usage.first_over(8, latest, 5) is none
}
