// These tests run the real main on a simulated machine.
import json
import server/scenarios { CommandResult, run_command, write_file }
import ./made_up { Phase, run_of }
import ./runs { Run }

const usual = Phase { seconds: 6 }

fn put_run(name: Str, run: Run) {
  write_file("appetite-runs/runs/{name}.json", json.encode(run))
}

// Runs a test's commands on a machine that has some runs, of which none is accepted.
fn with_runs(scene: fn()) {
  scenarios.run(main, autostart: false, () => {
    put_run("v1", run_of([usual]))
    put_run("v2", run_of([Phase { ..usual, seconds: 9 }]))
    put_run("hungry", run_of([Phase { ..usual, threads: 3 }]))
    put_run("crashed", Run { ..run_of([usual]), ending: :killed(11) })
    scene()
  })
}

fn refusal(message: Str) -> CommandResult {
  CommandResult { exit_code: 2, stderr: "appetite: {message}\n" }
}

test "list shows each run" with scenarios {
  with_runs(() => {
    expect run_command("list").stdout.lines() == [
      "crashed: 6 samples over 0:00:05, 100,000,000 bytes, was killed by signal 11",
      "hungry: 6 samples over 0:00:05, 100,000,000 bytes, exited with 0",
      "v1: 6 samples over 0:00:05, 100,000,000 bytes, exited with 0",
      "v2: 9 samples over 0:00:08, 100,000,000 bytes, exited with 0",
    ]
    expect run_command("--store other list") == CommandResult {}
  })
}

test "a damaged run is an error" with scenarios {
  with_runs(() => {
    write_file("other/runs/a.json", "[")
    expect run_command("--store other list")
      == refusal("the run a is damaged: must be JSON, but ends too soon")
  })
}
