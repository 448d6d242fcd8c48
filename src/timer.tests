import random
import ./plain { Timed }

fn Timer.add_error(edit self, at: Size) {
  var one = Bins.new(@rate)
  one.add(at, 1, 1, _ => u64(1) << 63)
  @add_errors(one)
}

// How many seconds are severe, if bits `start` to `end` are timed and bit 5,000 is wrong.
fn severe_seconds(rate: Int, start: Size, end: Size) -> Int {
  var timer = Timer.new(LineRate { bits: rate }, start, 0)
  timer.add_error(5000)
  timer.finish(end).severe
}

test "a second is severe at 1 in 1,000 of its timed bits" {
  expect severe_seconds(1000, 0, 9000) == 1 and severe_seconds(1001, 0, 9000) == 0
  expect severe_seconds(3000, 5000, 9000) == 1 and severe_seconds(3000, 4999, 9000) == 0
  expect severe_seconds(4500, 0, 5500) == 1 and severe_seconds(4500, 0, 5501) == 0
}

test "seconds are judged as going a bit at a time would" (seed: u32) {
  var rng = random.new(seed)
  rate = rng.between(1, [3, 100, 2500][rng.below(3)])
  start = rng.below(3 * rate)
  var timer = Timer.new(LineRate { bits: rate }, start, 1000), timed = Timed { start }, at = start
  for _ in 0..rng.below(30) {
    at += rng.below([1, rate, 12 * rate][rng.below(3)])
    if rng.chance(0.7) {
      timer.add_error(at)
      timed.wrong_at.push(at)
      at += 1
    } else {
      size = rng.below([3, 12 * rate][rng.below(2)])
      timer.add_misaligned(at, size)
      for i in 0..size { timed.misaligned_at.push(at + i) }
      at += size
    }
  }

  end = max(at, start + 1) + rng.below([1, 12 * rate][rng.below(2)])
  plain.expect_seconds(timer.finish(end), timed.judge(end, rate), 1000)
}
