// The folder that keeps one test's runs. Each is in runs/NAME.json, and is never changed.
// baseline.json says which of them have been accepted.
import codec
import error
import io
import json { Json }
import sha256
import ./runs { NamedRun, Run }

pub type RunName = Text
  where is_run_name(it),
    "may have only letters, digits and . _ + -, and has to begin with a letter or a digit"

fn is_run_name(text: Str) -> Bool {
  first = text.get(0) else return false
  (first.is_letter() or first.is_digit())
    and text.bytes.all(byte => byte.is_letter() or byte.is_digit() or "._+-".has(byte))
}

pub data Store { folder: Path }

fn Store.run_file(self, name: Str) -> Path { "{@folder}/runs/{name}.json" }

pub fn Store.run_names(self) -> List<RunName> {
  files = io.list_names("{@folder}/runs") catch io.Error { reason: :missing, .. } { return [] }
  files.filter_map(file => RunName.of(copy try file.strip_suffix(".json")))
}

// Saves the run that `record` returns. That may take hours, so the name is reserved beforehand.
pub fn Store.add_run<E>(self, name: RunName, record: fn() -> Run fails E) -> Run {
  // It saves only the run that it was given, and only to a new file of that run's own.
  claim never uses files except [files.read, io.make_folders, io.lock, io.save_new, record]
  claim before io.save_new(path, _) { path == @run_file(name) }

  io.make_folders("{@folder}/runs")
  io.make_folders("{@folder}/locks")
  _lock = io.lock("{@folder}/locks/{name}", 0s) catch io.Error { reason: :busy, .. } {
    fail error.other("the run {name} is being recorded already")
  }

  if io.exists(@run_file(name)) { fail error.other("there's already a run named {name}") }

  run = record()
  io.save_new(@run_file(name), json.encode(run))
  run
}

pub fn Store.read_run(self, name: Str) -> Run { decode_run(name, @read_run_file(name)) }

fn Store.read_run_file(self, name: Str) -> List<u8> {
  io.read(@run_file(name)) catch io.Error { reason: :missing, .. } {
    fail error.other("there's no run named {name}")
  }
}

fn decode_run(name: Str, saved: [u8]) -> Run {
  json.decode_saved<Run>(saved) catch e { fail error.other("the run {name} is damaged: {e}") }
}

// The hash ties an acceptance to one recording, and not to whatever has its name later.
pub data Acceptance { name: RunName, by: Text, at: Moment, sha256: Text }

data Baseline { accepted: List<Acceptance> }

Baseline is Json { is_saved = true }

fn Store.baseline_file(self) -> Path { "{@folder}/baseline.json" }

pub fn Store.acceptances(self) -> List<Acceptance> {
  saved = io.read(@baseline_file()) catch io.Error { reason: :missing, .. } { return [] }
  decode_baseline(saved).accepted
}

// Returns the runs to judge one against, which never include that run itself.
pub fn Store.baseline_for(self, judged: Str) -> List<NamedRun> {
  claim if succeeds {
    last Store.acceptances returned acceptances and every earlier in result {
      earlier.name != judged and acceptances.any(acceptance => acceptance.name == earlier.name)
    }
  }

  // Leaving one out could let a run pass that falls short of it.
  claim if succeeds {
    last Store.acceptances returned acceptances and every acceptance in acceptances {
      acceptance.name == judged or result.any(earlier => earlier.name == acceptance.name)
    }
  }

  // Every accepted recording has been checked against its hash, even the one that's being judged.
  claim if succeeds {
    last Store.acceptances returned acceptances
      and every acceptance in acceptances { Store.read_accepted(_, acceptance) returned _ }
  }

  var baseline = List<NamedRun>()
  for acceptance in @acceptances() {
    run = @read_accepted(acceptance)
    if acceptance.name != judged { baseline.push(NamedRun { name: acceptance.name, run }) }
  }

  baseline
}

fn Store.read_accepted(self, acceptance: Acceptance) -> Run {
  // It's the run of that name, and the very recording that was accepted.
  claim if succeeds {
    last Store.read_run_file(_, acceptance.name) returned saved
      and hash_of(saved) == acceptance.sha256
      and decode_run(_, saved) returned result
  }

  saved = @read_run_file(acceptance.name)
  if hash_of(saved) != acceptance.sha256 {
    fail error.other("the run {acceptance.name} has changed since it was accepted")
  }

  decode_run(acceptance.name, saved)
}

pub fn Store.has_changed(self, acceptance: Acceptance) -> Bool {
  hash_of(@read_run_file(acceptance.name)) != acceptance.sha256
}

// Adds a run to the baseline, in place of any earlier acceptance of that name.
pub fn Store.accept(self, name: RunName, by: Str, at: Moment) {
  claim never uses files except [files.read, io.update]

  // The baseline gains this run, as it was read, and no other. Only a run that finished gets in.
  claim before Baseline.encode(after) {
    last decode_baseline returned earlier
      and last Store.read_run_file(_, name) returned saved
      and every acceptance: Acceptance {
        after.accepted.has(acceptance)
          == if acceptance.name == name {
            acceptance == Acceptance { name, by, at, sha256: hash_of(saved) }
          } else {
            earlier.accepted.has(acceptance)
          }
      }
  }

  claim before io.update(_, _) { last decode_run returned run and run.ending is :exited(0) }

  saved = @read_run_file(name)
  if not decode_run(name, saved).succeeded() {
    fail error.other("the run {name} ended early, so it can't be accepted")
  }

  acceptance = Acceptance { name, by, at, sha256: hash_of(saved) }
  io.update(@baseline_file(), before => {
    others = decode_baseline(before).without(name).accepted
    Baseline { accepted: others + [acceptance] }.encode()
  })
}

// Takes a run out of the baseline, and keeps its recording.
pub fn Store.retire(self, name: Str) {
  claim never uses files except [files.read, io.update]

  // The baseline loses this run, and nothing else changes.
  claim before Baseline.encode(after) {
    last decode_baseline returned earlier and every acceptance: Acceptance {
      after.accepted.has(acceptance)
        == (earlier.accepted.has(acceptance) and acceptance.name != name)
    }
  }

  io.update(@baseline_file(), before => {
    baseline = decode_baseline(before)
    if not baseline.accepted.any(acceptance => acceptance.name == name) {
      fail error.other("the run {name} isn't in the baseline")
    }

    baseline.without(name).encode()
  })
}

fn Baseline.without(self, name: Str) -> Baseline {
  claim every acceptance: Acceptance {
    result.accepted.has(acceptance) == (@accepted.has(acceptance) and acceptance.name != name)
  }

  Baseline { accepted: @accepted.filter(acceptance => acceptance.name != name) }
}

fn Baseline.encode(self) -> List<u8> { json.encode(self).into_bytes() }

// There's no file until a run has been accepted.
fn decode_baseline(file: [u8]?) -> Baseline {
  saved = file else return Baseline { accepted: [] }
  json.decode_saved<Baseline>(saved) catch e { fail error.other("the baseline is damaged: {e}") }
}

fn hash_of(saved: [u8]) -> Text { codec.hex(sha256.sha256(saved)) }
