// These tests run the real main on a simulated machine.
import json
import server/scenarios {
  CommandResult, check_all_or_nothing, check_concurrent, read_file, run_command, write_file,
}
import ./made_up { Phase, run_of, running_total }
import ./runs { PhaseStart, Run, Sample, Usage }

// ---- Runs for the tests to save

const usual = Phase { seconds: 6 }
const normal = Usage { memory_kib: 10_000, threads: 1, descriptors: 3 }

fn usual_run() -> Run { run_of([usual]) }

fn slower_run() -> Run { run_of([Phase { ..usual, seconds: 9 }]) }

fn crashed_run() -> Run { Run { ..usual_run(), ending: :killed(11) } }

// It has an extra thread for the last four of its six samples.
fn hungry_run() -> Run {
  var run = usual_run()
  for at in 2..6 { run.samples[at].usage.threads += 1 }
  run
}

// A run with a sample at each of these times, and 1,000 bytes after each.
fn sampled_at(times_ms: [Size], usage: Usage = normal) -> Run {
  Run {
    ..usual_run(),
    total_bytes: 1000 * times_ms.size,
    samples: List.filled_by(times_ms.size, at => Sample {
      elapsed_ms: times_ms[at],
      bytes: 1000 * at,
      usage,
    }),
  }
}

// A run with a sample each second, and 1,000 bytes after each.
fn steady_run(samples: Size, usage: Usage = normal) -> Run {
  sampled_at(List.filled_by(samples, at => Size(1000 * at)), usage)
}

// A run that has processed these bytes at its samples, and takes a descriptor at one of them.
fn counting(bytes: [Size], total_bytes: Size, phases: [PhaseStart], takes_at: Size) -> Run {
  samples = List.filled_by(bytes.size, at => Sample {
    elapsed_ms: 1000 * at,
    bytes: bytes[at],
    usage: Usage { ..normal, descriptors: if at < takes_at { 4 } else { 5 } },
  })

  Run { ..usual_run(), total_bytes, samples, phases }
}

// ---- Commands, and what they answer

// Runs a test's commands on a machine that has no runs yet.
fn on_machine(scene: fn()) { scenarios.run(main, autostart: false, scene) }

fn put_run(name: Str, run: Run) {
  write_file("appetite-runs/runs/{name}.json", json.encode(run))
}

fn remove_run(name: Str) {
  scenarios.main_host()
    .edit_disk(disk => disk.files.retain((path, _) => not path.ends_with("/{name}.json")))
}

fn accept(name: Str) {
  expect run_command("accept {name} --by Ada") == CommandResult {}
}

// Checks a run, named new, against one accepted run, named old.
fn check_against(accepted: Run, run: Run, options: Str = "") -> CommandResult {
  put_run("old", accepted)
  put_run("new", run)
  accept("old")
  run_command("check new {options}")
}

const passed = CommandResult {
  stdout: "PASS: new has no stretch where it needs more than it used to\nCompared with old\n",
}

fn failure(report: Str) -> CommandResult { CommandResult { exit_code: 1, stdout: "{report}\n" } }

fn refusal(message: Str) -> CommandResult {
  CommandResult { exit_code: 2, stderr: "appetite: {message}\n" }
}

// ---- Listing runs

test "list shows each run" with scenarios {
  on_machine(() => {
    put_run("v1", usual_run())
    put_run("v2", slower_run())
    put_run("hungry", hungry_run())
    put_run("crashed", crashed_run())
    expect run_command("list").stdout.lines() == [
      "crashed: 6 samples over 0:00:05, 100,000,000 bytes, was killed by signal 11",
      "hungry: 6 samples over 0:00:05, 100,000,000 bytes, exited with 0",
      "v1: 6 samples over 0:00:05, 100,000,000 bytes, exited with 0",
      "v2: 9 samples over 0:00:08, 100,000,000 bytes, exited with 0",
    ]
    expect run_command("--store other list") == CommandResult {}
  })
}

test "list says how each run ended, and last which accepted ones have gone" with scenarios {
  on_machine(() => {
    for name in ["a", "gone"] {
      put_run(name, steady_run(6))
      accept(name)
    }

    put_run("b", Run { ..steady_run(4), ending: :killed(11) })
    put_run("late", Run { ..steady_run(6), ending: :exited_after_timeout })
    remove_run("gone")

    today = time.date(Clock.now())
    expect run_command("list") == CommandResult {
      stdout: """
        a: 6 samples over 0:00:05, 6,000 bytes, exited with 0
          accepted by Ada on {today}
        b: 4 samples over 0:00:03, 4,000 bytes, was killed by signal 11
        late: 6 samples over 0:00:05, 6,000 bytes, exited with 0 after it timed out
        gone: missing
          accepted by Ada on {today}, but that recording has gone

        """,
    }
  })
}

test "a damaged run is an error" with scenarios {
  on_machine(() => {
    write_file("other/runs/a.json", "[")
    expect run_command("--store other list")
      == refusal("the run a is damaged: must be JSON, but ends too soon")
  })
}

// ---- Changing the baseline

fn accepted_count() -> Int { run_command("list").stdout.count("  accepted by Ada on ") }

test "a run is in the baseline from when it's accepted until it's retired" with scenarios {
  on_machine(() => {
    put_run("v1", usual_run())
    put_run("v2", slower_run())
    expect run_command("retire v1") == refusal("the run v1 isn't in the baseline")
    for name in ["v1", "v2", "v1"] { accept(name) }
    expect accepted_count() == 2
    expect run_command("retire v1") == CommandResult {}
    expect accepted_count() == 1
  })
}

test "only a finished run can be accepted, and only by someone" with scenarios {
  on_machine(() => {
    put_run("v1", usual_run())
    put_run("crashed", crashed_run())
    expect run_command("accept crashed --by Ada")
      == refusal("the run crashed ended early, so it can't be accepted")
    expect run_command("accept v9 --by Ada") == refusal("there's no run named v9")
    for arguments in ["v1", "v1 --by ' '", "../runs/v1 --by Ada"] {
      expect run_command("accept {arguments}").exit_code == 2
    }

    expect read_file("appetite-runs/baseline.json") is none
  })
}

test "a damaged baseline isn't overwritten" with scenarios {
  on_machine(() => {
    put_run("v1", usual_run())
    write_file("appetite-runs/baseline.json", "[")
    expect run_command("accept v1 --by Ada").stderr.contains("the baseline is damaged")
    expect read_file("appetite-runs/baseline.json") == "["
  })
}

test "two changes to the baseline at once act as if one came first" with scenarios {
  first = each("accept v2 --by Bo", "retire v1")
  second = each("accept hungry --by Cy", "retire v1", "list", "check hungry")
  on_machine(() => {
    put_run("v1", usual_run())
    put_run("v2", slower_run())
    put_run("hungry", hungry_run())
    accept("v1")
    check_concurrent(first, second, reads: ["list"])
  })
}

test "whatever fails, the baseline is the old one or the new one" with scenarios {
  command = each("accept v2 --by Bo", "retire v1")
  on_machine(() => {
    put_run("v1", usual_run())
    put_run("v2", slower_run())
    accept("v1")
    check_all_or_nothing(command, reads: ["list"])
  })
}

// ---- Which runs a check goes by

test "only accepting a run changes what's normal" with scenarios {
  on_machine(() => {
    put_run("v1", usual_run())
    put_run("hungry", hungry_run())
    put_run("next", hungry_run())
    accept("v1")
    expect run_command("check hungry --sustain 5").exit_code == 0
    expect run_command("check next").exit_code == 1
    accept("hungry")
    expect run_command("check next").exit_code == 0
    expect run_command("retire hungry").exit_code == 0
    expect run_command("check next").exit_code == 1
  })
}

test "the band narrows when a run is retired" with scenarios {
  on_machine(() => {
    put_run("a", steady_run(8, Usage { memory_kib: 10_000, threads: 2, descriptors: 4 }))
    put_run("b", steady_run(8, Usage { memory_kib: 12_000, threads: 3, descriptors: 4 }))
    put_run("new", steady_run(8, Usage { memory_kib: 8000, threads: 3, descriptors: 4 }))
    for name in ["a", "b"] { accept(name) }
    expect run_command("check new") == CommandResult {
      stdout: """
        PASS: new has no stretch where it needs more than it used to
        Compared with a, b

        Below the band:
          memory from 0:00:00 to 0:00:07, 0% to 87% of the work
            furthest at 0:00:00: 8,000 KiB, where the band is 10,000 KiB to 12,000 KiB

        """,
    }

    expect run_command("retire b") == CommandResult {}
    expect run_command("check new") == failure("""
      FAIL: new needs more than it used to in 1 stretch
      Compared with a

      Above the band:
        threads from 0:00:00 to 0:00:07, 0% to 87% of the work
          furthest at 0:00:00: 3, where the band is 2 to 2

      Below the band:
        memory from 0:00:00 to 0:00:07, 0% to 87% of the work
          furthest at 0:00:00: 8,000 KiB, where the band is 10,000 KiB to 10,000 KiB
      """)
  })
}

test "an accepted run is judged against the others" with scenarios {
  on_machine(() => {
    put_run("v1", usual_run())
    put_run("hungry", hungry_run())
    accept("hungry")
    expect run_command("check hungry").stdout.contains("no other run has been accepted")
    accept("v1")
    expect run_command("check hungry").stdout.contains("needs more than it used to in 1 stretch")
  })
}

test "a recording can't take the place of an accepted one" with scenarios {
  on_machine(() => {
    put_run("v1", usual_run())
    put_run("hungry", hungry_run())
    accept("v1")
    put_run("v1", run_of([Phase { ..usual, threads: 3 }]))
    expect run_command("check hungry") == refusal("the run v1 has changed since it was accepted")
  })
}

test "no command takes an accepted run's name for its recording" with scenarios {
  (is_gone, problem, error) = each(
    (false, "has changed since", "the run v1 has changed since it was accepted"),
    (true, "has gone", "there's no run named v1"),
  )
  checked = each("v1", "v2", "hungry")
  on_machine(() => {
    put_run("v1", usual_run())
    put_run("v2", slower_run())
    put_run("hungry", hungry_run())
    for name in ["v1", "v2"] { accept(name) }
    put_run("v1", run_of([Phase { ..usual, seconds: 7 }]))
    if is_gone { remove_run("v1") }

    expect run_command("check {checked}") == refusal(error)

    listed = run_command("list").stdout
    expect listed.count("  accepted by Ada on ") == 2 and listed.count(", but ") == 1
    expect listed.contains(", but that recording {problem}\n")
    expect run_command("retire v1") == CommandResult {}
    expect run_command("check hungry").exit_code == 1
  })
}

// ---- Exit codes and options of check

test "check exits with 0 for a pass, 1 for a failure and 2 for an error" with scenarios {
  on_machine(() => {
    put_run("v1", usual_run())
    put_run("v2", slower_run())
    put_run("hungry", hungry_run())
    put_run("crashed", crashed_run())
    accept("v1")
    expect run_command("check v2") == CommandResult {
      stdout: "PASS: v2 has no stretch where it needs more than it used to\nCompared with v1\n",
    }

    expect run_command("check crashed") == CommandResult {
      exit_code: 1,
      stdout: "FAIL: crashed ended early: it was killed by signal 11\n",
    }

    expect run_command("check hungry").exit_code == 1
    expect run_command("check hungry --sustain 5").exit_code == 0
    expect run_command("check v2 --stretch 1").exit_code == 1
    expect run_command("check v2 --stretch 0").exit_code == 2
    expect run_command("check v9") == refusal("there's no run named v9")
  })
}

// Gives a run one more thread, from this sample on.
fn growing_at(start: Size) -> Run {
  var run = run_of([Phase { seconds: 40 }])
  for at in start..40 { run.samples[at].usage.threads += 1 }
  run
}

// Each run fails by default, and this is the least value of the option that lets it pass.
test "each option of check means what README.md says" with scenarios {
  six: List<Size> = [0, 1000, 2000, 3000, 4000, 5000]
  larger = sampled_at(six, Usage { ..normal, memory_kib: 12_000 })
  (option, least, accepted, run) = each(
    ("--margin", 20, sampled_at(six), larger),
    ("--margin-kib", 2000, sampled_at(six), larger),
    ("--sustain", 5, usual_run(), hungry_run()),
    ("--shortfall", 10, usual_run(), run_of([Phase { ..usual, megabytes: 90 }])),
    ("--stretch", 5, usual_run(), run_of([Phase { seconds: 30 }])),
    // A change that's 8 samples early is then above the band for only 2.
    ("--slack", 6, growing_at(20), growing_at(12)),
    ("--drift", 20, usual_run(), run_of([Phase { ..usual, megabytes: 125 }])),
    ("--missed", 4, sampled_at(six), sampled_at([0, 1000, 6000, 7000, 8000, 9000])),
  )
  on_machine(() => {
    expect check_against(accepted, run).exit_code == 1
    expect run_command("check new {option} {least - 1}").exit_code == 1
    expect run_command("check new {option} -1").exit_code == 2

    // Two of the options leave a brief stretch above the band, which is mentioned.
    checked = run_command("check new {option} {least}")
    expect checked.exit_code == 0
    if option is "--sustain" | "--slack" {
      expect checked.stdout.starts_with("{passed.stdout}\nAbove it too briefly to count, 1 time.")
    } else {
      expect checked == passed
    }
  })
}

test "each option of check has the default that README.md gives" {
  expect Tolerances {} == Tolerances {
    margin: 2,
    margin_kib: 256,
    sustain: 3,
    shortfall: 1,
    stretch: 3,
    slack: 2,
    drift: 5,
    missed: 2,
  }
}

test "--missed may be 0" with scenarios {
  on_machine(() => {
    expect check_against(usual_run(), usual_run(), "--missed 0") == passed
  })
}

// ---- Runs that ended early

test "a run that timed out can't pass or be accepted, even if it exited with 0" with scenarios {
  on_machine(() => {
    put_run("v1", usual_run())
    accept("v1")
    put_run("late", Run { ..usual_run(), ending: :exited_after_timeout })
    expect run_command("check late")
      == failure("FAIL: late ended early: it exited with 0 after it timed out")
    expect run_command("accept late --by Ada")
      == refusal("the run late ended early, so it can't be accepted")
    expect run_command("list").stdout.contains(" bytes, exited with 0 after it timed out\n")
  })
}

test "a run that's just over --shortfall short of the bytes ended early" with scenarios {
  on_machine(() => {
    expect check_against(steady_run(10), Run { ..steady_run(10), total_bytes: 9899 })
      == failure("FAIL: new ended early: it processed 9,899 bytes, and old processed 10,000")
  })
}

test "a run that skips a quiet ending seems to have ended early" with scenarios {
  on_machine(() => {
    bytes = List.filled_by(40, at => Size(1000 * min(at, 10)))
    expect check_against(counting(bytes, 10_000, [], 40), steady_run(10)) == failure("""
      FAIL: new seems to have ended early
      Left out old: it went on far longer after its last bytes (see --stretch and --slack)
      """)
  })
}

// ---- Runs that weren't sampled enough

test "a run doesn't pass on too few samples to show a regression" with scenarios {
  on_machine(() => {
    accepted = sampled_at([0, 1000, 2000])
    var run = copy accepted
    for at in 1..3 { run.samples[at].usage.memory_kib = 500_000 }
    expect check_against(accepted, run) == failure("""
      FAIL: new wasn't sampled enough to pass
      Compared with old

      Above it too briefly to count, 1 time. The largest for each resource:
        memory from 0:00:01 to 0:00:02, 33% to 66% of the work
          furthest at 0:00:01: 500,000 KiB, where the band is 10,000 KiB to 10,000 KiB

      Only 3 samples, where --sustain 3 needs 4 (record with a shorter --interval)
      """)
  })
}

test "a run doesn't pass with a hole, and is told of the first of its longest" with scenarios {
  on_machine(() => {
    accepted = sampled_at([0, 1000, 2000, 3000, 4000, 5000, 6000, 7000])
    run = sampled_at([0, 1000, 5000, 6999, 11_000, 12_000, 17_000, 18_000])
    expect check_against(accepted, run) == failure("""
      FAIL: new wasn't sampled enough to pass
      Compared with old

      Missed 4 samples after 0:00:06 (see --missed)
      """)
    expect run_command("check new --missed 4") == passed
  })
}

test "a run may miss two samples in a row, and an accepted one any number" with scenarios {
  on_machine(() => {
    accepted = sampled_at([0, 1000, 20_000, 21_000])
    expect check_against(accepted, sampled_at([0, 1000, 4999, 5000])) == passed
  })
}

test "a run that fails anyway keeps its report, and is told of both lapses" with scenarios {
  on_machine(() => {
    run = sampled_at([0, 1000, 5000], Usage { ..normal, descriptors: 4 })
    expect check_against(sampled_at([0, 1000, 2000]), run) == failure("""
      FAIL: new needs more than it used to in 1 stretch
      Compared with old

      Above the band:
        descriptors from 0:00:00 to 0:00:05, 0% to 66% of the work
          furthest at 0:00:00: 4, where the band is 3 to 3

      Only 3 samples, where --sustain 3 needs 4 (record with a shorter --interval)
      Missed 3 samples after 0:00:01 (see --missed)
      """)
  })
}

test "the test's end counts as a sample's time, but not as a sample" with scenarios {
  (times_ms, ended_ms, line) = each<(List<Size>, Size, Str)>(
    ([0, 1000, 2000, 3000], 7000, "Missed 3 samples after 0:00:03 (see --missed)"),
    ([0, 1000, 5000, 6000], 10_000, "Missed 3 samples after 0:00:01 (see --missed)"),
    (
      [0, 1000, 2000],
      3000,
      "Only 3 samples, where --sustain 3 needs 4 (record with a shorter --interval)",
    ),
  )
  on_machine(() => {
    run = Run { ..sampled_at(times_ms), ended_ms }
    expect check_against(run, run)
      == failure("FAIL: new wasn't sampled enough to pass\nCompared with old\n\n{line}")
  })
}

test "a run that ends soon after its last sample passes" with scenarios {
  ended_ms = each(3000, 6999)
  on_machine(() => {
    accepted = sampled_at([0, 1000, 2000, 3000])
    expect check_against(accepted, Run { ..accepted, ended_ms }) == passed
  })
}

test "no hole is counted before the first sample" with scenarios {
  on_machine(() => {
    late = sampled_at([60_000, 61_000, 62_000, 63_000])
    expect check_against(sampled_at([0, 1000, 2000, 3000]), late) == passed
  })
}

// ---- Named phases

// A run that has one sample before its first name, and ends as it names "done".
fn phased(phases: [Phase]) -> Run {
  run_of([Phase(none, 1, 0, 3)] + phases + [Phase("done", 0, 0, 4)])
}

test "quiet phases may change their speeds" with scenarios {
  on_machine(() => {
    accepted = phased([Phase("load", 4, 100, 4), Phase("pair", 5, 0, 9), Phase("soak", 14, 0, 5)])
    run = phased([Phase("load", 4, 100, 4), Phase("pair", 13, 0, 9), Phase("soak", 6, 0, 5)])
    expect check_against(accepted, run) == passed
  })
}

test "what one phase held isn't normal in the next, beyond --slack" with scenarios {
  on_machine(() => {
    load = Phase("load", 4, 100, 4)
    accepted = phased([load, Phase("pair", 14, 0, 9), Phase("soak", 10, 0, 5)])
    run = phased([load, Phase("pair", 5, 0, 9), Phase("soak", 5, 0, 9), Phase(none, 5, 0, 5)])
    expect check_against(accepted, run) == failure("""
      FAIL: new needs more than it used to in 1 stretch
      Compared with old

      Above the band:
        descriptors from 0:00:12 to 0:00:14, 100% to 100% of the work, in phase "soak"
          furthest at 0:00:12: 9, where the band is 5 to 5
      """)
  })
}

test "one phase's bytes may vary without moving another's samples" with scenarios {
  on_machine(() => {
    index = [Phase("index", 5, 5, 5), Phase(none, 5, 5, 8)]
    accepted = phased([Phase("load", 4, 1000, 4)] + index + [Phase("save", 4, 1000, 4)])
    run = phased([Phase("load", 4, 992, 4)] + index + [Phase("save", 4, 1008, 4)])
    expect check_against(accepted, run, "--slack 0 --sustain 1") == passed
  })
}

test "an accepted run with other names is left out, but not one with none" with scenarios {
  on_machine(() => {
    var run = phased([Phase("load", 4, 50, 4), Phase("save", 4, 50, 4)])
    put_run("old", phased([Phase("load", 8, 100, 9)]))
    put_run("plain", Run { ..run, phases: [] })
    for at, descriptors in [6, 6, 7, 6] { run.samples[3 + at].usage.descriptors = descriptors }
    put_run("new", run)
    for name in ["old", "plain"] { accept(name) }
    expect run_command("check new") == failure("""
      FAIL: new needs more than it used to in 1 stretch
      Compared with plain
      Left out old: its phases are different

      Above the band:
        descriptors from 0:00:03 to 0:00:06, 25% to 62% of the work, in phases "load" to "save"
          furthest at 0:00:05: 7, where the band is 4 to 4
      """)
  })
}

test "an accepted run is left out if a phase doesn't fit" with scenarios {
  on_machine(() => {
    accepted = phased([Phase("load", 4, 50, 4), Phase("soak", 6, 0, 4), Phase("save", 4, 50, 4)])
    run = phased([Phase("load", 4, 50, 4), Phase("soak", 1, 0, 4), Phase("save", 4, 50, 4)])
    expect check_against(accepted, run) == failure("""
      FAIL: new can't be lined up with any accepted run
      Left out old: phase "soak" took too many times as long in one run (see --stretch)
      """)
  })
}

test "brief phases that don't fit are joined to their neighbors" with scenarios {
  on_machine(() => {
    (load, save) = (Phase("load", 4, 50, 4), Phase("save", 4, 50, 4))
    accepted = phased([Phase("mount", 1, 0, 4), load, Phase("soak", 5, 0, 4), save])
    run = run_of([
      Phase(none, 1, 0, 3),
      Phase("mount", 0, 0, 4),
      load,
      Phase("soak", 1, 0, 4),
      save,
      Phase("done", 1, 0, 4),
    ])
    expect check_against(accepted, run) == passed
  })
}

test "the report goes by the phases as they were named, and not as they were joined"
    with scenarios {
  on_machine(() => {
    accepted = phased([Phase("mount", 0, 0, 4), Phase("load", 9, 100, 4)])
    run = phased([Phase("mount", 3, 0, 5), Phase("load", 9, 100, 4)])
    expect check_against(accepted, run).stdout
      .contains("0% to 0% of the work, in phase \"mount\"\n")
  })
}

// ---- Bursts and logs, which samples catch by chance

// It reads 8 MB slowly, and then the rest of 1.3 GB at once.
fn soak_then_verify(noticed_at: Size, takes_at: Size) -> Run {
  phases = [
    PhaseStart { name: "soak", first_sample: 1, bytes: 0 },
    PhaseStart { name: "verify", first_sample: 41, bytes: noticed_at },
    PhaseStart { name: "done", first_sample: 41, bytes: 1_300_000_000 },
  ]
  counting(List.filled_by(41, at => Size(200_000 * at)), 1_300_000_000, phases, takes_at)
}

test "a slow phase is judged alike, however late the fast one after it was noticed" with scenarios {
  (theirs, ours) = each((150_000_000, 880_000_000), (880_000_000, 150_000_000))
  on_machine(() => {
    accepted = soak_then_verify(theirs, 20)
    expect check_against(accepted, soak_then_verify(ours, 20)) == passed
    expect check_against(accepted, soak_then_verify(ours, 12)) == failure("""
      FAIL: new needs more than it used to in 1 stretch
      Compared with old

      Above the band:
        descriptors from 0:00:12 to 0:00:17, 0% to 0% of the work, in phase "soak"
          furthest at 0:00:12: 5, where the band is 4 to 4
      """)
  })
}

// Between two busy phases it logs a line for each sample, and one sample catches two.
fn load_soak_save(is_named: Bool, two_lines_at: Size, takes_at: Size) -> Run {
  log = List.filled_by(60, at => Size(if 6 + at == two_lines_at { 400 } else { 200 }))
  bytes = running_total(List.filled(5, Size(2_000_000)) + log + List.filled(6, Size(2_000_000)))
  phases = [("load", 1), ("soak", 6), ("save", 66), ("done", 72)].map(((name, at)) => PhaseStart {
    name,
    first_sample: at,
    bytes: bytes[at - 1],
  })

  counting(bytes, bytes[71], if is_named { phases } else { [] }, takes_at)
}

test "a quiet phase is judged alike, whichever sample caught two lines of its log" with scenarios {
  (is_named, place) = each((true, `, in phase "soak"`), (false, ""))
  (theirs, ours) = each((48, 62), (55, 37))
  on_machine(() => {
    accepted = load_soak_save(is_named, theirs, 30)
    expect check_against(accepted, load_soak_save(is_named, ours, 30)) == passed
    expect check_against(accepted, load_soak_save(is_named, ours, 22)) == failure("""
      FAIL: new needs more than it used to in 1 stretch
      Compared with old

      Above the band:
        descriptors from 0:00:22 to 0:00:27, 45% to 45% of the work{place}
          furthest at 0:00:22: 5, where the band is 4 to 4
      """)
  })
}
