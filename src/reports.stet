// Words runs and verdicts for the person who reads them.
import ./bands { LeftOut, Range }
import ./matching { Mismatch }
import ./phases
import ./runs { Ending, Resource, Run }
import ./sampling { Lapse }
import ./verdicts { Comparison, Departure, Verdict }

// The first line says whether the run passed, and the rest say why.
pub fn of_verdict(name: Str, run: Run, verdict: Verdict) -> Text {
  claim result.starts_with(if verdict.passes() { "PASS: " } else { "FAIL: " })
  claim result.ends_with(explanation(run, verdict).join("\n"))

  outcome = if verdict.passes() { "PASS" } else { "FAIL" }
  "{outcome}: {name} {explanation(run, verdict).join("\n")}"
}

fn explanation(run: Run, verdict: Verdict) -> List<Text> {
  // No stretch that fails a run is left out of its report.
  claim if verdict.finding is :compared(comparison) {
    every regression in comparison.regressions {
      result.has(describe_departure(regression, run, comparison.band.ranges))
    }
  }

  // Nor is a lapse in its sampling.
  claim every lapse in verdict.lapses { result.has(describe_lapse(lapse, run)) }

  var lines: List<Text> = match verdict.finding {
    :did_not_finish => ["ended early: it {describe_ending(run.ending)}"]
    :lacks_phase(other, name) => ["didn't run phase \"{name}\" where {other} did"]
    :fell_short(other, its_bytes) => [
      "ended early: it processed {run.total_bytes.with_commas()} bytes, "
        + "and {other} processed {its_bytes.with_commas()}",
    ]
    :cut_short(other) => [
      "seems to have ended early",
      "Left out {other}: it went on far longer after its last bytes (see --stretch and --slack)",
    ]
    :not_compared([]) => ["can't be compared: no other run has been accepted"]
    :not_compared(left_out) =>
      ["can't be lined up with any accepted run"] + left_out.map(describe_left_out)
    :compared(comparison) => describe_comparison(run, comparison, verdict.lapses)
  }

  if not verdict.lapses.is_empty() { lines.push("") }
  lines + verdict.lapses.map(lapse => describe_lapse(lapse, run))
}

// One line about a run.
pub fn summary(run: Run) -> Text {
  "{run.samples.size.with_noun("sample", "samples")} over {time_of(run, run.samples.size - 1)}, "
    + "{run.total_bytes.with_commas()} bytes, {describe_ending(run.ending)}"
}

pub fn describe_ending(ending: Ending) -> Text {
  match ending {
    :exited(code) => "exited with {code}"
    :killed(signal) => "was killed by signal {signal}"
    :interrupted => "was interrupted"
    :exited_after_timeout => "exited with 0 after it timed out"
  }
}

fn describe_comparison(run: Run, comparison: Comparison, lapses: [Lapse]) -> List<Text> {
  Comparison { band, regressions, blips, savings } = comparison
  headline = if not regressions.is_empty() {
    "needs more than it used to in {regressions.size.with_noun("stretch", "stretches")}"
  } else if not lapses.is_empty() {
    "wasn't sampled enough to pass"
  } else {
    "has no stretch where it needs more than it used to"
  }

  var lines: List<Text> = [headline, "Compared with {band.built_from.join(", ")}"]
  lines.append(band.left_out.map(describe_left_out))
  lines.append(section("Above the band", regressions, run, band.ranges))
  times = blips.size.with_noun("time", "times")
  title = "Above it too briefly to count, {times}. The largest for each resource"
  lines.append(section(title, largest_of_each(blips, run, band.ranges), run, band.ranges))
  lines.append(section("Below the band", savings, run, band.ranges))
  lines
}

fn describe_lapse(lapse: Lapse, run: Run) -> Text {
  match lapse {
    :too_few(sustain) => "Only {run.samples.size.with_noun("sample", "samples")}, "
      + "where --sustain {sustain} needs {i128(sustain) + 1} (record with a shorter --interval)"
    :hole(hole) => "Missed {hole.missed.with_noun("sample", "samples")} "
      + "after {time_of(run, hole.after)} (see --missed)"
  }
}

fn describe_left_out(left_out: LeftOut) -> Text {
  "Left out {left_out.name}: {explain(left_out.reason)}"
}

table explain(mismatch: Mismatch) -> Text {
  :other_interval            => "it was sampled at another interval"
  :more_work                 => "it processed far fewer bytes (see --drift)"
  :too_stretched             => "one run took too many times as long as the other (see --stretch)"
  :other_phases              => "its phases are different"
  :phase_too_stretched(name) => "phase \"{name}\" took too many times as long in one run (see --stretch)"
  :drifted                   => "part of one run is too much slower than the other (see --stretch and --drift)"
}

fn section(title: Str, departures: [Departure], run: Run, ranges: [Range]) -> List<Text> {
  if departures.is_empty() { return [] }
  ["", "{title}:"] + departures.map(departure => describe_departure(departure, run, ranges))
}

fn describe_departure(departure: Departure, run: Run, ranges: [Range]) -> Text {
  Departure { resource, span } = departure
  (first, last) = (span.from, span.to - 1)
  work = if run.total_bytes == 0 {
    ""
  } else {
    ", {percent_done(run, first)} to {percent_done(run, last)} of the work"
  }

  at = furthest_point(departure, run, ranges).at
  [used, low, high] = [run.samples[at].usage, ranges[at].low, ranges[at].high]
  "  {resource.name} from {time_of(run, first)} to {time_of(run, last)}{work}"
    + "{describe_phases(run, first, last)}\n"
    + "    furthest at {time_of(run, at)}: {quantity(used, resource)}, "
    + "where the band is {quantity(low, resource)} to {quantity(high, resource)}"
}

fn describe_phases(run: Run, first_sample: Int, last_sample: Int) -> Text {
  if run.phases.is_empty() { return "" }
  first = phases.number_at(run.phases, first_sample)
  last = phases.number_at(run.phases, last_sample)
  (from, to) = (phases.name_of(run.phases, first), phases.name_of(run.phases, last))
  if first == last { ", in phase \"{from}\"" } else { ", in phases \"{from}\" to \"{to}\"" }
}

// A sample, and how far it is outside the band.
data Point { at: Int, distance: Int }

fn furthest_point(departure: Departure, run: Run, ranges: [Range]) -> Point {
  Departure { resource, span } = departure
  var furthest = Point { at: span.from, distance: 0 }
  for at in span.from..span.to {
    used = run.samples[at].usage.amount(resource)
    distance = max(used - ranges[at].high.amount(resource), ranges[at].low.amount(resource) - used)
    if distance > furthest.distance { furthest = Point { at, distance } }
  }

  furthest
}

fn largest_of_each(departures: [Departure], run: Run, ranges: [Range]) -> List<Departure> {
  Resource.all.filter_map(resource => {
    its_own = departures.filter(departure => departure.resource == resource)
    copy its_own.max_by(departure => furthest_point(departure, run, ranges).distance)
  })
}

fn quantity(usage: runs.Usage, resource: Resource) -> Text {
  amount = usage.amount(resource).with_commas()
  if resource is :memory { "{amount} KiB" } else { amount }
}

fn percent_done(run: Run, at: Int) -> Text { "{run.samples[at].bytes * 100 / run.total_bytes}%" }

// As H:MM:SS, with milliseconds if samples were less than a second apart.
fn time_of(run: Run, at: Int) -> Text {
  elapsed_ms = run.samples[at].elapsed_ms
  seconds = elapsed_ms / 1000
  fraction = if run.interval_ms < 1000 { ".{(elapsed_ms % 1000).zero_pad(3)}" } else { "" }
  "{seconds / 3600}:{(seconds / 60 % 60).zero_pad(2)}:{(seconds % 60).zero_pad(2)}{fraction}"
}
