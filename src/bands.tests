import ./made_up { Phase, named_run, run_of }

fn band_from(accepted: [NamedRun], slack: Size) -> Band {
  build(run_of([Phase { seconds: 6, megabytes: 200 }]).progress(), accepted, Tolerances { slack })
}

fn Band.threads(self) -> List<(Size, Size)> {
  @ranges.map(range => (range.low.threads, range.high.threads))
}

const rising = [Phase { seconds: 3, threads: 1 }, Phase { seconds: 3, threads: 8 }]
const level = [Phase { seconds: 12, megabytes: 200, threads: 4 }]

test "the band spans what the accepted runs used at each point" {
  band = band_from([named_run("a", rising), named_run("b", level)], slack: 0)
  expect band.threads() == [(1, 4), (1, 4), (1, 4), (4, 8), (4, 8), (4, 8)]
  expect band.built_from == ["a", "b"]
}

test "slack lets a change come a little sooner or later" {
  expect band_from([named_run("a", rising)], slack: 1).threads()
    == [(1, 1), (1, 1), (1, 8), (1, 8), (8, 8), (8, 8)]
}

test "a run that can't be lined up is named, and doesn't widen the band" {
  slow = named_run("slow", [Phase { seconds: 60, megabytes: 200, threads: 99 }])
  band = band_from([slow, named_run("b", level)], slack: 0)
  expect band.threads().all(range => range == (4, 4))
  expect band.left_out == [LeftOut { name: "slow", reason: :too_stretched }]
  expect band_from([slow], slack: 0).ranges.is_empty()
}

fn side(resource: Resource, normal: Size, amount: Size) -> Side? {
  usual = Usage { memory_kib: normal, threads: normal, descriptors: normal }
  usage = Usage { memory_kib: amount, threads: amount, descriptors: amount }
  Range { low: usual, high: usual }.side_of(usage, resource, Tolerances {})
}

test "memory has a margin of 2%, and at least 256 KiB" {
  expect side(:memory, 100_000, 102_000) is none and side(:memory, 100_000, 102_001) == :above
  expect side(:memory, 100_000, 98_000) is none and side(:memory, 100_000, 97_999) == :below
  expect side(:memory, 1000, 1256) is none and side(:memory, 1000, 1257) == :above
}

test "threads and descriptors have none" {
  resource = each(Resource.threads, Resource.descriptors)
  expect side(resource, 500, 500) is none
  expect side(resource, 500, 501) == :above and side(resource, 500, 499) == :below
}
