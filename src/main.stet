// The command line of appetite.
import cli
import io
import ./reports
import ./store { Store }

const error_code = 2

// Finds where a new build needs more memory, threads or descriptors than accepted builds did.
data Options {
  store: cli.File?,  // where this test's runs are kept (default: appetite-runs)
  action: Action,
}

type Action =
  | list  // list the runs

Options is cli.Cli { store as "--store FOLDER", action as "COMMAND" }

fn list(store: Store) {
  for name in store.run_names() {
    Console.print("{name}: {reports.summary(store.read_run(name))}")
  }
}

fn perform(store: Store, action: Action) -> u8 {
  match action {
    :list => list(store)
  }

  0
}

fn main() -> u8 {
  options = cli.read<Options>("appetite") catch e { return cli.report(e) }
  store = Store { folder: options.store?.path() else "appetite-runs" }
  perform(store, options.action) catch e { io.report(error_code, "appetite: {e}") }
}
