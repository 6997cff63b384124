import system { FakeDisk }
import ./script { Script, Section }

with Fs, Disk, FileInfo, FileControl = FakeDisk.new()

test "an edit to a step, or to its direction, gives it another code" {
  var codes = Set<Text>()
  for version in 0..500 {
    for direction in plan.Direction.all {
      section = Section { instructions: "drop {version}", loses_data: true }
      script = Script { name: "1.sql", tables: [], up: section, down: section }
      code = code_of(Step { direction, script })
      expect code.size == 8 and codes.add(code)
    }
  }
}

fn sample(name: Str) -> Step {
  up = Section { instructions: "make a1\n", loses_data: true }
  down = Section { instructions: "drop a1\n" }
  Step { direction: :apply, script: Script { name, tables: ["a"], up, down } }
}

fn new_ledger() -> Ledger {
  ledger.create_if_missing("state")
  Ledger.open("state", 0s)
}

test "a plan is approved by its own code and not by a step's, and is collected once" {
  opened = new_ledger()
  steps = [sample("1.sql"), sample("2.sql")][..each(1, 2)].map(step => copy step)
  ask(opened, :plan(steps))
  for step in steps { expect paused_request(opened, code_of(step)) is none }
  expect paused_request(opened, code_of_plan(steps)) == :plan(steps)

  is_approved = each(false, true)
  if is_approved { grant(opened, :plan(steps)) }
  expect collect(opened) == if is_approved { Request.plan(steps) } else { none }
  expect collect(opened) is none
}

expect code_of_plan([sample("1.sql"), sample("2.sql")])
  != code_of_plan([sample("2.sql"), sample("1.sql")])

test "a step's pause and its approval are read and written as the last version had them" {
  paused = `{"step":{"direction":"apply","script":{"name":"1.sql","tables":["a"],`
    + `"up":{"instructions":"make a1\n","loses_data":true},`
    + `"down":{"instructions":"drop a1\n","loses_data":false}}},"is_approved":false}`
  opened = new_ledger()
  io.save("state/records/.pause.json", paused)
  expect paused_request(opened, "6dedd6cf") == :step(sample("1.sql"))

  grant(opened, :step(sample("1.sql")))
  expect io.read_text("state/records/.pause.json")
    == paused.replace(`"is_approved":false`, `"is_approved":true`)
  expect collect(opened) == :step(sample("1.sql"))
}

test "a pause of nothing is damaged" {
  opened = new_ledger()
  io.save("state/records/.pause.json", `{"is_approved":true}`)
  expect collect(opened) fails Damaged { .. }
}
