import random
import ./plain
import ./samples { flip }

fn words_with(positions: [Int]) -> List<u64> {
  var words = List.filled(64, u64(0))
  for at in positions { flip(edit words, at) }
  words
}

// Scans 4,096 bits with errors at these positions, in two pieces that meet at `cut`.
fn bursts_of(
  positions: [Int],
  rule: Rule = Rule {},
  cut: Size = 0,
  max_listed: Size = 9999,
) -> Bursts {
  var bursts = Bursts.new(rule, max_listed)
  sent = words_with([])
  bursts.scan(words_with(positions), sent, cut, 0)
  bursts.scan(
    words_with(positions.filter(at => at >= cut).map(at => at - cut)),
    sent,
    4096 - cut,
    cut,
  )
  bursts.close()
  bursts
}

test "a burst needs four errors, with fewer than 16 good bits between each and the next" {
  expect bursts_of([60, 76, 92, 108]).listed == [Cluster { first: 60, last: 108, errors: 4 }]
  expect bursts_of([60, 76, 93, 108]).scattered_errors == 4
  expect bursts_of([60, 61, 62]).scattered_errors == 3
}

test "bursts that aren't listed are still counted" {
  bursts = bursts_of([0, 1, 2, 3, 4088, 4090, 4091, 4095], max_listed: 1)
  expect bursts.listed == [Cluster { first: 0, last: 3, errors: 4 }]
  expect (bursts.count, bursts.longest, bursts.errors_in_bursts) == (2, 8, 8)
}

test "bursts agree with a plain grouping of the errors" (seed: u32) {
  var rng = random.new(seed), positions = List<Int>()
  rule = Rule { gap: rng.between(1, 200), min_errors: rng.between(2, 6) }
  one_in = rng.between(1, 300)
  for at in 0..4096 {
    if rng.below(one_in) == 0 { positions.push(at) }
  }

  bursts = bursts_of(positions, rule, rng.between(0, 4096))
  expected = plain.clusters(positions, rule.gap).filter(group => group.errors >= rule.min_errors)
  expect bursts.listed == expected and bursts.count == expected.size
  expect bursts.longest == (expected.map(burst => burst.last + 1 - burst.first).max() else 0)
  expect bursts.errors_in_bursts == expected.sum(burst => burst.errors)
  expect bursts.errors_in_bursts + bursts.scattered_errors == positions.size
}

test "appending bursts gives what one scan of them all would" {
  short: List<Int> = [10, 11, 12, 13, 500]
  long: List<Int> = [1000, 1010, 1020, 1030, 1500, 1501, 1502, 1503]
  (early, late) = each((short, long), (long, short))
  moved = late.map(at => at + 2000)
  max_listed = each(0, 2, 9)
  var joined = bursts_of(early, max_listed: max_listed)
  joined.append(bursts_of(moved, max_listed: max_listed))
  expect joined == bursts_of(early + moved, max_listed: max_listed)
}
