// "2:ab" is the script named 2, which declares the tables a and b. "2:ab:new" is an edit of it.
fn scripts(sketch: Str) -> List<Script> {
  sketch.words().map(word => {
    parts = word.split(':').list()
    Script {
      name: parts[0],
      tables: parts[1].char_list().map(letter => "{letter}"),
      up: Section { instructions: "up {word}" },
      down: Section { instructions: "down {word}" },
    }
  })
}

fn planned(applied: Str, wanted: Str) -> Text {
  steps(scripts(applied), scripts(wanted)).map(step => step.title()).join(", ")
}

expect planned("", "") == ""
expect planned("1:a 2:a", "1:a 2:a") == ""
expect planned("1:a", "1:a 2:a 3:b") == "apply 2, apply 3"
expect planned("1:a 2:b", "") == "undo 2, undo 1"

test "an edit redoes the scripts that depend on it, even through another, and spares the rest" {
  expect planned("1:a 2:z 3:ab 4:b", "1:a:new 2:z 3:ab 4:b")
    == "undo 4, undo 3, undo 1, apply 1, apply 3, apply 4"
}

test "a script that declares no tables is related to every other" {
  expect planned("1:a 2: 3:b", "2: 3:b") == "undo 3, undo 2, undo 1, apply 2, apply 3"
}

test "a script that arrives in the middle goes in before those that depend on it" {
  expect planned("1:a 3:a 4:b", "1:a 2:a 3:a 4:b") == "undo 3, apply 2, apply 3"
}

test "an edit's old tables and its new ones both count" {
  expect planned("1:a 2:a 3:b 4:c", "1:b 2:a 3:b 4:c")
    == "undo 3, undo 2, undo 1, apply 1, apply 2, apply 3"
}

test "unrelated scripts may have been applied in any order" {
  expect planned("2:b 1:a", "1:a 2:b") == ""
}

test "an edit to the undo instructions alone is undone with the old ones" {
  applied = scripts("1:a")
  edited = Script { ..applied[0], down: Section { instructions: "better" } }
  expect steps(applied, [edited]).map(step => copy step.section().instructions)
    == ["down 1:a", "up 1:a"]
}

test "a change to the marks alone moves nothing, and a script that's redone takes its file's" {
  var marked = scripts("1:a 2:a")
  (marked[1].up.loses_data, marked[1].down.loses_data) =
    each((true, false), (false, true), (true, true))
  expect steps(scripts("1:a 2:a"), marked).is_empty()
  expect steps(marked, scripts("1:a 2:a")).is_empty()
  expect steps(marked, scripts("2:a")).map(step => copy step.script)
    == marked.reversed() + scripts("2:a")
}

fn explained(applied: Str, wanted: Str) -> Text {
  why = reasons(scripts(applied), scripts(wanted))
  var lines = List<Text>()
  for at, step in steps(scripts(applied), scripts(wanted)) {
    lines.push("{step.title()} {why[at].phrase()}")
  }

  lines.join(", ")
}

test "an undo has the first reason that fits" {
  expect explained("1:a 2:a 3:a", "0:a 2:a:new 3:a")
    == "undo 3 depends on 1, undo 2 edited, undo 1 vanished, apply 0 new, apply 2 edited, apply 3 again"
}

test "an undo names the earliest applied script that's undone and shares one of its own tables" {
  expect explained("2:b 1:a 3:ab", "3:ab").starts_with("undo 3 depends on 2,")
  expect explained("1:a 2:ab 3:b", "2:ab 3:b").starts_with("undo 3 depends on 2,")
}

test "a script must follow the first that's new, was edited to share its table or went in later" {
  expect explained("1:a 5:a", "1:a 2:b 3:a 4:a 5:a").starts_with("undo 5 must follow 3,")
  expect explained("1:b 2:a", "1:a 2:a").starts_with("undo 2 must follow 1,")
  expect explained("2:a 1:a", "1:a 2:a")
    == "undo 1 depends on 2, undo 2 must follow 1, apply 1 again, apply 2 again"
}

// The model is a database in which each table lists the scripts that have changed it, in order.
type Database = Map<Text, List<Script>>

fn touched_by(script: Script) -> List<Text> {
  if script.tables.is_empty() { ["a", "b", "c", "undeclared"] } else { copy script.tables }
}

fn built_from(applied: [Script]) -> Database {
  var database = Database()
  for script in applied {
    for name in touched_by(script) { database.get_or_insert(name, []).push(script) }
  }

  database
}

// Returns the scripts that the database has after the steps, or none if a step undoes one that
// isn't the latest change to each of its tables.
fn after(applied: [Script], all_steps: [Step]) -> List<Script>? {
  var now = copy applied
  for step in all_steps {
    match step.direction {
      :apply => now.push(step.script)
      :undo => {
        at = try now.find(step.script)
        database = built_from(now)
        if touched_by(step.script).any(name => database[name].last() != step.script) { return none }
        _ = now.remove(at)
      }
    }
  }

  now
}

// Tries every set of scripts to undo.
fn fewest_steps(applied: [Script], wanted: [Script]) -> Int {
  var fewest = applied.size + wanted.size
  for set in 0..1 << applied.size {
    var attempt = List<Step>()
    for at, script in reverse applied {
      if (set >> at) % 2 == 1 { attempt.push(Step { direction: :undo, script }) }
    }

    kept = after(applied, attempt) else continue
    added = wanted.filter(script => not kept.has(script))
    if built_from(kept + added) == built_from(wanted) {
      fewest = min(fewest, attempt.size + added.size)
    }
  }

  fewest
}

type Tables = a | b | c | ab | bc | undeclared
type Edit = same | instructions | tables(Tables) | removed | added
data Slot { tables: Tables, change: Edit, applied_at: u8 }

fn sketch_of(name: Int, tables: Tables) -> Text {
  "{name}:{if tables is :undeclared { "" } else { tables.name }}"
}

// Returns the applied scripts and the wanted ones.
fn drawn(slots: [Slot], is_shuffled: Bool) -> (List<Script>, List<Script>) {
  var before = List<(u8, Text)>(), now = List<Text>()
  for name, slot in slots {
    sketch = sketch_of(name, slot.tables)
    if slot.change is not :added { before.push((slot.applied_at, sketch)) }
    match slot.change {
      :same | :added => now.push(sketch)
      :instructions => now.push("{sketch}:new")
      :tables(tables) => now.push(sketch_of(name, tables))
      :removed => {}
    }
  }

  if is_shuffled { before.sort() }
  (scripts(before.map(entry => copy entry.1).join(" ")), scripts(now.join(" ")))
}

test "a plan is safe, ends with the folder's database, and is as short as can be" (
  slots: [Slot; 6],
  is_shuffled: Bool,
) {
  (applied, wanted) = drawn(slots, is_shuffled)
  plan = steps(applied, wanted)
  expect after(applied, plan) is some(ended) and built_from(ended) == built_from(wanted)
  expect plan.size == fewest_steps(applied, wanted)

  // A run that's paused or stopped picks up where it left off.
  for done in 0..=plan.size {
    expect after(applied, plan[..done]) is some(midway) and steps(midway, wanted) == plan[done..]
  }
}

fn share_a_table(a: Script, b: Script) -> Bool {
  touched_by(a).any(name => touched_by(b).has(name))
}

// The model of the reasons looks at the finished plan, and not at how the planner came to it.
fn model_reason(applied: [Script], wanted: [Script], plan: [Step], step: Step) -> Reason? {
  script = step.script
  if step.direction is :apply {
    if applied.all(saved => saved.name != script.name) { return :new }
    return if applied.has(script) { :again } else { :edited }
  }

  if wanted.all(file => file.name != script.name) { return :vanished }
  place = wanted.find(script) else return :edited
  applied_before = applied[..try applied.find(script)]
  for earlier in applied_before {
    if share_a_table(earlier, script) and plan.has(Step { direction: :undo, script: earlier }) {
      return :depends_on(earlier.name)
    }
  }

  for earlier in wanted[..place] {
    if share_a_table(earlier, script) and not applied_before.has(earlier) {
      return :must_follow(earlier.name)
    }
  }

  none
}

test "each step has the model's reason, whatever has happened to the marks" (
  slots: [Slot; 6],
  is_shuffled: Bool,
  marks: [(Bool, Bool); 6],
) {
  (applied, wanted) = drawn(slots, is_shuffled)
  var marked = copy wanted
  for at, edit script in marked { (script.up.loses_data, script.down.loses_data) = marks[at] }

  plan = steps(applied, wanted)
  found = reasons(applied, marked)
  expect found.size == plan.size
  for at, step in plan {
    expect model_reason(applied, wanted, plan, step) == found[at]
  }
}
