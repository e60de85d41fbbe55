import system { FakeDisk }

with Fs, Disk, FileInfo, FileControl = FakeDisk.new()

const running = """
  Name:\tsoak
  State:\tS (sleeping)
  VmRSS:\t 1020 kB
  RssAnon:\t  100 kB
  RssFile:\t  900 kB
  RssShmem:\t   20 kB
  VmSwap:\t    3 kB
  Threads:\t2
  SigIgn:\t8000000000001000
  """

const exited = "Name:\tsoak\nState:\tZ (zombie)\nThreads:\t1\n"

fn put(path: Str, text: Str) { Fs.files["/proc/{path}"] = copy text.bytes }

// Adds a process with two threads, of which the second started these children.
fn put_process(pid: Int, children: Str = "") {
  put("{pid}/io", "rchar: 1000\nwchar: 50\nread_bytes: 7\n")
  for thread in [pid, pid + 1] {
    put("{pid}/task/{thread}/status", running)
    put("{pid}/task/{thread}/children", if thread == pid { "" } else { children })
    for descriptor in 0..3 { put("{pid}/task/{thread}/fd/{descriptor}", "") }
  }
}

fn reading_of(processes: Size) -> Reading {
  Reading {
    bytes: 1050 * processes,
    usage: Usage {
      memory_kib: 123 * processes,
      threads: 2 * processes,
      descriptors: 3 * processes,
    },
  }
}

fn measure(roots: [Int]) -> Reading? {
  var tree = Tree.new()
  tree.measure(roots, () => [])
}

test "each descendant is counted once, and no other process is" {
  put_process(10, children: "20 30 ")
  put_process(20, children: "40 ")
  for pid in [30, 40, 50] { put_process(pid) }
  expect measure([10]) == reading_of(4)
  expect measure([10, 40]) == reading_of(4)
}

test "a process that has gone counts for nothing" {
  put_process(10, children: "20 ")
  expect measure([10]) == reading_of(1)
}

fn remove_process(pid: Int) { io.remove_tree("/proc/{pid}") }

// Process 10 ignores SIGCHLD, its child 20 doesn't, and that has the child 30.
fn measured_family() -> Tree {
  put_process(10, children: "20 ")
  put("10/task/10/status", running.replace("8000000000001000", "8000000000011000"))
  put_process(20, children: "30 ")
  put_process(30)
  var tree = Tree.new()
  expect tree.measure([10], () => []) == reading_of(3)
  tree
}

test "the bytes of a process that nobody waits for are kept once, with its children's" {
  is_still_listed = each(true, false)
  var tree = measured_family()
  for pid in [20, 30] { remove_process(pid) }
  if is_still_listed { _ = tree.measure([10], () => []) }

  put("10/task/11/children", "")
  for _ in 0..2 {
    expect tree.measure([10], () => []) == Reading { ..reading_of(1), bytes: 3150 }
  }
}

test "they aren't kept if the process is only missed, or this program has waited for it" {
  is_reaped = each(true, false)
  var tree = measured_family()
  put("10/task/11/children", "")
  if is_reaped {
    for pid in [20, 30] { remove_process(pid) }
    tree.forget([20])
  }

  expect tree.measure([10], () => []) == reading_of(1)
}

test "nor if it waits for one during a walk, before or after that reaches it" {
  var tree = measured_family(), threads_left = each(0..6)
  _ = tree.measure([10], () => {
    threads_left -= 1
    if threads_left != -1 { return [] }
    for pid in [20, 30] { remove_process(pid) }
    put("10/task/11/children", "")
    [20]
  })

  expect tree.measure([10], () => []) == reading_of(1)
}

type ChoreFailed {}

test "a walk can be given up or fail at any thread, and the tree is then as it was" {
  put_process(10, children: "20 30 ")
  for pid in [20, 30] { put_process(pid) }
  var tree = Tree.new(), threads_left = each(0..6)
  is_failing = each(true, false)
  reading = tree.measure([10], () => {
    threads_left -= 1
    if threads_left != -1 { return [] }
    if is_failing { fail ChoreFailed {} }
    none
  }) catch ChoreFailed {} {
    expect is_failing and tree == Tree.new()
    return
  }

  expect not is_failing and reading is none and tree == Tree.new()
}

test "a family has parents first, and goes on past a process that can't be read" {
  put_process(10, children: "20 30 ")
  put_process(20, children: "40 ")
  for pid in [30, 40] { put_process(pid) }
  put("20/task/21/status", running.replace("S (sleeping)", "R (running)"))
  Fs.denied = ["/proc/30/task"]
  expect family([10]).map(member => (member.pid, member.is_running()))
    == [(10, false), (30, false), (20, true), (40, false)]
}

test "a process holds its resources until its last thread exits" {
  put_process(10)
  put("10/task/10/status", exited)
  expect measure([10]) == reading_of(1)
  put("10/task/11/status", exited)
  expect measure([10]) == Reading { bytes: 1050 }
}

// Each of its two files may show it before, during or after its exit.
test "a thread that exits while it's being read doesn't hide its process" {
  thread = each(10, 11)
  (status, descriptors) = each(
    ("running", "gone"),
    ("torn", "open"),
    ("exited", "open"),
    ("exited", "denied"),
    ("exited", "gone"),
    ("gone", "open"),
    ("gone", "denied"),
    ("gone", "gone"),
  )

  put_process(10)
  if status == "torn" {
    put("10/task/{thread}/status", running.replace("\t2\n", "\t0\n"))
  }

  if status == "exited" { put("10/task/{thread}/status", exited) }
  if status == "gone" { io.remove("/proc/10/task/{thread}/status") }
  if descriptors == "denied" { Fs.denied = ["/proc/10/task/{thread}/fd"] }
  if descriptors == "gone" { io.remove_tree("/proc/10/task/{thread}/fd") }
  expect measure([10]) == reading_of(1)
}

test "a running thread whose descriptors can't be read is an error" {
  put_process(10)
  Fs.denied = ["/proc/10/task/10/fd"]
  expect measure([10]) fails io.Error { reason: :denied, .. }
}

test "a process that can't be read is an error, unless it has exited" {
  put_process(10)
  Fs.denied = ["/proc/10/io"]
  expect measure([10]) fails io.Error { reason: :denied, .. }
  for thread in [10, 11] { put("10/task/{thread}/status", exited) }
  expect measure([10]) == Reading {}
}

test "a process's name needn't be UTF-8" {
  put_process(10)
  Fs.files["/proc/10/task/10/status"] = concat(["Name:\t", [255], "Threads: 9\n", running])
  expect measure([10]) == reading_of(1)
}

test "a field that the kernel leaves out isn't taken for 0" {
  put_process(10)
  put("10/task/10/status", running.replace("RssAnon", "Other"))
  expect measure([10]) fails error.Error { .. }
}

test "an id that isn't a number is an error" {
  put_process(10, children: "20 t")
  expect measure([10]) fails error.Error { .. }
}
