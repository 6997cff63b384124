import system { FakeDisk }
import tasks
import ./script { Section }

with Fs, Disk, FileInfo, FileControl = FakeDisk.new()

fn sample(name: Str, tables: [Text] = []) -> Script {
  Script {
    name,
    tables,
    up: Section { instructions: "make \"{name}\"\r\n" },
    down: Section { instructions: "drop {name}", loses_data: true },
  }
}

fn reopened() -> Ledger { Ledger.open("state", 0s) }

fn start_with(scripts: [Script]) {
  create_if_missing("state")
  var ledger = reopened()
  for script in scripts {
    ledger.begin(Step { direction: :apply, script })
    ledger.conclude(:applied)
  }
}

test "scripts are read back whole, in the order that they were applied" (scripts: List<Script>) {
  start_with(scripts)
  Disk.restart(0)
  if Set.of(scripts.map(script => copy script.name)).size < scripts.size {
    expect reopened() fails Damaged { .. }
    return
  }

  ledger = reopened()
  expect ledger.scripts() == scripts.map(script => script.without_unclear_tables())
  expect ledger.uncertain() is none
}

test "a saved script keeps its tables, unless one isn't a name, and then it may depend on any" {
  start_with([sample("a", ["orders", "bücher"]), sample("b", ["users", each("", "orders)", "*")])])
  ledger = reopened()
  expect ledger.scripts() == [sample("a", ["orders", "bücher"]), sample("b")]
  expect plan.steps(ledger.scripts(), ledger.scripts()[..1]).map(step => step.title()) == ["undo b"]
  expect not can_undo(ledger.entries, ledger.scripts()[0])
}

test "a step is uncertain from when it's begun until it's concluded" {
  start_with([sample("a", ["x"]), sample("b", ["y"])])
  step = Step { direction: :undo, script: sample("a", ["x"]) }
  var ledger = reopened()
  ledger.begin(step)
  _ = take ledger

  Disk.restart(each(0..4))
  var next = reopened()
  expect next.uncertain() == Uncertain { step, reason: "it was interrupted" }
  next.explain("it was killed")
  expect next.uncertain() == Uncertain { step, reason: "it was killed" }
  next.conclude(:undone)
  _ = take next

  expect reopened().scripts() == [sample("b", ["y"])]
}

test "only a saved script with no dependents can be undone" {
  start_with([sample("a", ["x"]), sample("b", ["x"]), sample("c", ["y"])])
  entries = copy reopened().entries
  expect can_undo(entries, sample("b", ["x"]))
  expect not can_undo(entries, sample("a", ["x"]))
  edited = Script { ..sample("b", ["x"]), down: Section { instructions: "other" } }
  expect not can_undo(entries, edited)
}

test "only one process has the ledger at a time" {
  start_with([])
  _ledger = reopened()
  expect reopened() fails io.Error { reason: :busy, .. }
}

test "a damaged or stray record is refused and not skipped" {
  start_with([sample("a")])
  good = io.read("state/records/000001.json")
  (name, contents) = each(("000001.json", good[..20]), ("1.json", good[..]), ("notes", good[..]))
  io.save("state/records/{name}", contents)
  expect reopened() fails Damaged { .. }
}
