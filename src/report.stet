// The text that `check` prints.
import ./bursts { Bursts }
import ./history { Event, Found, History }
import ./line_rate { LineRate }
import ./numbers
import ./prbs { Pattern }
import ./seconds { Run, Seconds }
import ./statistics { Goal }
import ./tracker { Tracker }
import ./verdict { Evidence, Verdict }

pub fn write(tracker: Tracker, goal: Goal, verdict: Verdict) -> Text {
  var out = ""
  add_pattern(edit out, tracker.setup.pattern, tracker.history.first_lock)
  add_tally(edit out, tracker)
  add_bursts(edit out, tracker.bursts)
  add_history(edit out, tracker.history)
  if tracker.setup.line_rate is some(rate) { add_seconds(edit out, tracker.seconds(), rate) }
  add_confidence(edit out, tracker.evidence(), goal, tracker.setup.line_rate)
  add_row(edit out, "Verdict", "{verdict.grade.label}: {verdict.reason}")
  out
}

fn add_row(edit out: Text, label: Str, value: Str) { out.add("{label.pad_end(14)}{value}\n") }

fn counted(count: Int, noun: Str) -> Text {
  "{count.with_commas()} {noun}{if count == 1 { "" } else { "s" }}"
}

fn add_pattern(edit out: Text, pattern: Pattern, first_lock: Found?) {
  name = "{pattern.prbs.name}{if pattern.is_inverted { " inverted" } else { "" }}"
  place = match first_lock {
    some(found) => "found at bit {found.at.with_commas()} {position_of(found)}"
    none => "not found"
  }

  add_row(edit out, "Pattern", "{name}, {place}")
}

fn position_of(found: Found) -> Text { "(pattern position {found.phase.position().with_commas()})" }

fn add_tally(edit out: Text, tracker: Tracker) {
  tally = tracker.whole_tally()
  total = tally.received.with_commas()
  add_row(edit out, "Received bits", total)
  add_parts(edit out, total.size, [
    ("  correct", tally.correct),
    ("  wrong", tally.wrong.total()),
    ("    0 -> 1", tally.wrong.zero_to_one),
    ("    1 -> 0", tally.wrong.one_to_zero),
    ("  unaligned", tally.unaligned),
  ])

  if tracker.setup.is_padded {
    add_parts(edit out, total.size, [("    padding", tracker.padding_bits)])
  }
}

// Right-aligns the parts of a total that's this wide.
fn add_parts(edit out: Text, width: Size, parts: [(Str, Int)]) {
  for (label, count) in parts {
    add_row(edit out, label, count.with_commas().pad_start(width))
  }
}

fn add_bursts(edit out: Text, bursts: Bursts) {
  add_row(edit out, "Scattered", counted(bursts.scattered_errors, "error"))
  var summary = bursts.count.with_commas()
  if bursts.count > 0 {
    errors = counted(bursts.errors_in_bursts, "error")
    summary.add(" ({errors}, longest {counted(bursts.longest, "bit")})")
  }

  add_row(edit out, "Bursts", summary)
  for burst in bursts.listed {
    span = "bits {burst.first.with_commas()} to {burst.last.with_commas()}"
    add_row(edit out, "", "{span}: {counted(burst.errors, "error")}")
  }

  add_unlisted(edit out, bursts.count - bursts.listed.size)
}

fn add_history(edit out: Text, history: History) {
  var slips = history.slips.with_commas()
  if history.slips > 0 {
    added = counted(history.bits_added, "bit")
    slips.add(" ({added} added, {history.bits_dropped.with_commas()} dropped)")
  }

  add_row(edit out, "Slips", slips)
  add_row(edit out, "Losses", history.losses.with_commas())
  for i, event in history.listed {
    add_row(edit out, if i == 0 { "Alignment" } else { "" }, describe(event))
  }

  add_unlisted(edit out, history.unlisted)
}

fn describe(event: Event) -> Text {
  match event {
    :slipped(at, :added(count)) => "bit {at.with_commas()}: {counted(count, "bit")} added"
    :slipped(at, :dropped(count)) => "bit {at.with_commas()}: {counted(count, "bit")} dropped"
    :lost(at) => "bit {at.with_commas()}: lost"
    :found_again(found) => "bit {found.at.with_commas()}: found again {position_of(found)}"
  }
}

fn add_seconds(edit out: Text, seconds: Seconds, rate: LineRate) {
  total = seconds.total().with_commas()
  add_row(edit out, "Seconds", "{total} at {rate.bits.with_commas()} bit/s")
  add_parts(edit out, total.size, [
    ("  error-free", seconds.error_free),
    ("  errored", seconds.errored),
    ("    severe", seconds.severe),
    ("  unavailable", seconds.unavailable),
  ])

  for run in seconds.listed { add_row(edit out, "", describe_run(run)) }
  add_unlisted(edit out, seconds.unlisted)
}

fn describe_run(run: Run) -> Text {
  (first, last) = (run.first.with_commas(), (run.first + run.count - 1).with_commas())
  span = if run.count == 1 { "second {first}" } else { "seconds {first} to {last}" }
  "{span}: {run.kind.name}, {counted(run.errors, "error")}"
}

fn add_unlisted(edit out: Text, count: Int) {
  if count > 0 {
    add_row(edit out, "", "({counted(count, "event")} not listed)")
  }
}

fn add_confidence(edit out: Text, evidence: Evidence, goal: Goal, line_rate: LineRate?) {
  confidence = "{numbers.percent(goal.confidence)} confidence"
  most_errors = goal.upper_limit(evidence.errors)
  if evidence.compared > 0 {
    compared = F64(evidence.compared)
    measured = numbers.rounded_rate(F64(evidence.errors) / compared)

    // The Poisson limit can pass 1 when there are very few bits, but a rate can't.
    limit = numbers.rounded_rate(min(most_errors / compared, 1.0))
    add_row(edit out, "Error rate", "{measured} measured, at most {limit} with {confidence}")
  }

  add_row(edit out, "Target", "{numbers.exact_rate(goal.target)} with {confidence}")
  bits_needed = goal.bits_for_limit(most_errors)
  length = if evidence.has_compared(bits_needed) { "long enough" } else { "too short" }
  needed = bits_needed.map(bits => bits.with_commas()) else "over 9e18"
  errors = counted(evidence.errors, "error")
  add_row(edit out, "Length", "{length}: with {errors}, the target takes {needed} aligned bits")
  if line_rate is some(rate) and bits_needed is some(bits) {
    add_test_time(edit out, bits, evidence.compared, rate)
  }
}

fn add_test_time(edit out: Text, needed: Int, compared: Size, rate: LineRate) {
  var time = "the target takes {counted(needed.ceil_div(rate.bits), "second")}"
  if compared < needed {
    time.add(", {(needed - compared).ceil_div(rate.bits).with_commas()} more")
  }

  add_row(edit out, "Test time", time)
}
