// The command line of appetite.
import cli
import exec
import io
import time
import ./naming
import ./notices { Notice }
import ./recorder
import ./reports
import ./store { Acceptance, RunName, Store }
import ./tolerances { Tolerances }
import ./verdicts

// A run joins the baseline only when the command line asks to accept that run.
claim before store.Store.accept(_, name, _, _) {
  any cli.read<Options>(_, _, _, _, _) returned options {
    options.action is :accept(asked, _) and asked == name
  }
}

// Nothing else here writes a file. The test that's started has its user's rights.
claim never uses files except [
  files.read,
  exec.start,
  naming.NameFile.create,
  store.Store.add_run,
  store.Store.accept,
  store.Store.retire,
]

const failed_code = 1  // The run didn't finish, or didn't pass.
const error_code = 2   // The tool couldn't do what was asked.

// Finds where a new build needs more memory, threads or descriptors than accepted builds did.
data Options {
  store: cli.File?,  // where this test's runs are kept (default: appetite-runs)
  action: Action,
}

type Action =
  // run the test, and save what it used
  | record(name: RunName, program: cli.Setting, arguments: List<Text>, Record)
  | check(name: RunName, Tolerances)  // compare a run with the baseline
  | accept(name: RunName, Accept)     // add a run to the baseline
  | retire(name: RunName)             // take a run out of the baseline
  | list                              // list the runs, and who accepted them

data Record {
  interval: recorder.Interval = 1s,  // the time between samples
  timeout: recorder.Interval?,       // stop the test if it runs for this long (default: no limit)
}

data Accept {
  by: Person,  // who is accepting it
}

type Person = Text where not it.is_blank(), "can't be blank"

Options is cli.Cli { store as "--store FOLDER", action as "COMMAND" }
Accept is cli.Cli { by as "--by PERSON" }

fn record_run(
  store: Store,
  name: RunName,
  program: Setting,
  arguments: [Text],
  options: Record,
) -> u8 {
  // It can't reach the baseline by way of the commands that may change it.
  claim never uses files except [files.read, exec.start, naming.NameFile.create, Store.add_run]

  var notice = Notice.new()
  run = store.add_run(
    name,
    () => recorder.record(
      program,
      arguments,
      options.interval,
      options.timeout,
      store.folder,
      edit notice,
    ),
  )

  // Standard output belongs to the test.
  notice.finish()
  io.print_error("appetite: recorded {name}: {reports.summary(run)}")
  if run.succeeded() { 0 } else { failed_code }
}

fn check_run(store: Store, name: Str, allowed: Tolerances) -> u8 {
  // What's judged is the run that was named, against the baseline, and only a pass exits with 0.
  claim if succeeds {
    last Store.read_run(_, name) returned run
      and last Store.baseline_for(_, name) returned baseline
      and (result == 0) == verdicts.judge(run, baseline, allowed).passes()
  }

  claim if succeeds {
    last verdicts.judge(run, _, _) returned verdict
      and Console.print(reports.of_verdict(name, run, verdict)) called
  }

  run = store.read_run(name)
  verdict = verdicts.judge(run, store.baseline_for(name), allowed)
  Console.print(reports.of_verdict(name, run, verdict))
  if verdict.passes() { 0 } else { failed_code }
}

fn list(store: Store) {
  acceptances = store.acceptances()
  names = store.run_names()
  for name in names {
    Console.print("{name}: {reports.summary(store.read_run(name))}")
    if acceptances.first_where(each => each.name == name) is some(acceptance) {
      caveat = if store.has_changed(acceptance) {
        ", but that recording has changed since"
      } else {
        ""
      }

      Console.print(describe_acceptance(acceptance) + caveat)
    }
  }

  for acceptance in acceptances {
    if names.has(acceptance.name) { continue }
    Console.print("{acceptance.name}: missing")
    Console.print(describe_acceptance(acceptance) + ", but that recording has gone")
  }
}

fn describe_acceptance(acceptance: Acceptance) -> Text {
  "  accepted by {acceptance.by} on {time.date(acceptance.at)}"
}

fn perform(store: Store, action: Action) -> u8 {
  claim if succeeds and action is :check(name, allowed) {
    check_run(_, name, allowed) returned result
  }

  match action {
    :record(name, program, arguments, options) =>
      return record_run(store, name, program.setting(), arguments, options)
    :check(name, allowed) => return check_run(store, name, allowed)
    :accept(name, options) => store.accept(name, options.by, Clock.now())
    :retire(name) => store.retire(name)
    :list => list(store)
  }

  0
}

fn main() -> u8 {
  // A check that failed, or couldn't be made, never exits with 0.
  claim if result == 0 and check_run called { check_run returned 0 }

  // It's the check that the command line asks for, with the tolerances that it gives.
  claim after cli.read<Options>(_, _, _, _, _) returned options {
    if result == 0 and options.action is :check(name, allowed) {
      check_run(_, name, allowed) returned 0
    }
  }

  options = cli.read<Options>("appetite") catch e { return cli.report(e) }
  store = Store { folder: options.store?.path() else "appetite-runs" }
  perform(store, options.action) catch e { io.report(error_code, "appetite: {e}") }
}
