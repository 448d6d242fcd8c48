import random
import ./plain

// The listed runs, as their kinds, first seconds and lengths.
fn listed_after(lengths: [(Kind, Size)]) -> List<(Kind, Int, Int)> {
  var availability = Availability.new(20), first = 0
  for (kind, count) in lengths {
    availability.add(Run { kind, first, count })
    first += count
  }

  availability.finish().listed.map(run => (run.kind, run.first, run.count))
}

test "it takes ten severe seconds in a row to make the link unavailable" {
  expect listed_after([(:error_free, 3), (:severe, 9)]) == [(:severe, 3, 9)]
  expect listed_after([(:error_free, 3), (:severe, 9), (:severe, 1)]) == [(:unavailable, 3, 10)]
  expect listed_after([(:severe, 9), (:errored, 1), (:severe, 9)])
    == [(:severe, 0, 9), (:errored, 9, 1), (:severe, 10, 9)]
}

test "it takes ten seconds in a row that aren't severe to make the link available again" {
  expect listed_after([(:severe, 10), (:error_free, 9)]) == [(:unavailable, 0, 19)]
  expect listed_after([(:severe, 10), (:errored, 9), (:severe, 1), (:error_free, 10)])
    == [(:unavailable, 0, 20)]
  expect listed_after([(:severe, 10), (:errored, 1), (:error_free, 9), (:severe, 1)])
    == [(:unavailable, 0, 10), (:errored, 10, 1), (:severe, 20, 1)]
}

test "seconds get the plain account, however they're grouped" (seed: u32) {
  var rng = random.new(seed), judged = List<Run>(), first = rng.below(100)
  max_listed = [0, 1, 3, 1000][rng.below(4)]
  var availability = Availability.new(max_listed)
  for _ in 0..rng.below(60) {
    kind = [Kind.error_free, Kind.errored, Kind.severe, Kind.severe][rng.below(4)]
    count = rng.between(1, [2, 6, 12][rng.below(3)])
    errors = if kind == :error_free { 0 } else { rng.below(5) }
    availability.add(Run { kind, first, count, errors: errors * count })
    for i in 0..count {
      judged.push(Run { kind, first: first + i, count: 1, errors })
    }

    first += count
  }

  plain.expect_seconds(availability.finish(), judged, max_listed)
}
