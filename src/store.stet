// The folder that keeps one test's runs, each in runs/NAME.json. A saved run is never changed.
import error
import io
import json
import ./runs { Run }

pub type RunName = Text
  where is_run_name(it),
    "may have only letters, digits and . _ + -, and has to begin with a letter or a digit"

fn is_run_name(text: Str) -> Bool {
  first = text.get(0) else return false
  (first.is_letter() or first.is_digit())
    and text.bytes.all(byte => byte.is_letter() or byte.is_digit() or "._+-".has(byte))
}

pub data Store { folder: Path }

fn Store.run_file(self, name: Str) -> Path { "{@folder}/runs/{name}.json" }

pub fn Store.run_names(self) -> List<RunName> {
  files = io.list_names("{@folder}/runs") catch io.Error { reason: :missing, .. } { return [] }
  files.filter_map(file => RunName.of(copy try file.strip_suffix(".json")))
}

pub fn Store.read_run(self, name: Str) -> Run { decode_run(name, @read_run_file(name)) }

fn Store.read_run_file(self, name: Str) -> List<u8> {
  io.read(@run_file(name)) catch io.Error { reason: :missing, .. } {
    fail error.other("there's no run named {name}")
  }
}

fn decode_run(name: Str, saved: [u8]) -> Run {
  json.decode_saved<Run>(saved) catch e { fail error.other("the run {name} is damaged: {e}") }
}
