// "2:ab" is the script named 2, which declares the tables a and b. "2:ab:new" is an edit of it.
fn scripts(sketch: Str) -> List<Script> {
  sketch.words().map(word => {
    parts = word.split(':').list()
    Script {
      name: parts[0],
      tables: parts[1].char_list().map(letter => "{letter}"),
      up: Section { instructions: "up {word}" },
      down: Section { instructions: "down {word}" },
    }
  })
}

fn planned(applied: Str, wanted: Str) -> Text {
  steps(scripts(applied), scripts(wanted)).map(step => step.title()).join(", ")
}

expect planned("", "") == ""
expect planned("1:a 2:a", "1:a 2:a") == ""
expect planned("1:a", "1:a 2:a 3:b") == "apply 2, apply 3"
expect planned("1:a 2:b", "") == "undo 2, undo 1"

test "an edit redoes the scripts that depend on it, even through another, and spares the rest" {
  expect planned("1:a 2:z 3:ab 4:b", "1:a:new 2:z 3:ab 4:b")
    == "undo 4, undo 3, undo 1, apply 1, apply 3, apply 4"
}

test "a script that declares no tables is related to every other" {
  expect planned("1:a 2: 3:b", "2: 3:b") == "undo 3, undo 2, undo 1, apply 2, apply 3"
}

test "a script that arrives in the middle goes in before those that depend on it" {
  expect planned("1:a 3:a 4:b", "1:a 2:a 3:a 4:b") == "undo 3, apply 2, apply 3"
}

test "an edit's old tables and its new ones both count" {
  expect planned("1:a 2:a 3:b 4:c", "1:b 2:a 3:b 4:c")
    == "undo 3, undo 2, undo 1, apply 1, apply 2, apply 3"
}

test "unrelated scripts may have been applied in any order" {
  expect planned("2:b 1:a", "1:a 2:b") == ""
}

test "an edit to the undo instructions alone is undone with the old ones" {
  applied = scripts("1:a")
  edited = Script { ..applied[0], down: Section { instructions: "better" } }
  expect steps(applied, [edited]).map(step => copy step.section().instructions)
    == ["down 1:a", "up 1:a"]
}

test "a change to the marks alone moves nothing, and a script that's redone takes its file's" {
  var marked = scripts("1:a 2:a")
  (marked[1].up.loses_data, marked[1].down.loses_data) =
    each((true, false), (false, true), (true, true))
  expect steps(scripts("1:a 2:a"), marked).is_empty()
  expect steps(marked, scripts("1:a 2:a")).is_empty()
  expect steps(marked, scripts("2:a")).map(step => copy step.script)
    == marked.reversed() + scripts("2:a")
}

// The model is a database in which each table lists the scripts that have changed it, in order.
type Database = Map<Text, List<Script>>

fn touched_by(script: Script) -> List<Text> {
  if script.tables.is_empty() { ["a", "b", "c", "undeclared"] } else { copy script.tables }
}

fn built_from(applied: [Script]) -> Database {
  var database = Database()
  for script in applied {
    for name in touched_by(script) { database.get_or_insert(name, []).push(script) }
  }

  database
}

// Returns the scripts that the database has after the steps, or none if a step undoes one that
// isn't the latest change to each of its tables.
fn after(applied: [Script], all_steps: [Step]) -> List<Script>? {
  var now = copy applied
  for step in all_steps {
    match step.direction {
      :apply => now.push(step.script)
      :undo => {
        at = try now.find(step.script)
        database = built_from(now)
        if touched_by(step.script).any(name => database[name].last() != step.script) { return none }
        _ = now.remove(at)
      }
    }
  }

  now
}

// Tries every set of scripts to undo.
fn fewest_steps(applied: [Script], wanted: [Script]) -> Int {
  var fewest = applied.size + wanted.size
  for set in 0..1 << applied.size {
    var attempt = List<Step>()
    for at, script in reverse applied {
      if (set >> at) % 2 == 1 { attempt.push(Step { direction: :undo, script }) }
    }

    kept = after(applied, attempt) else continue
    added = wanted.filter(script => not kept.has(script))
    if built_from(kept + added) == built_from(wanted) {
      fewest = min(fewest, attempt.size + added.size)
    }
  }

  fewest
}

type Tables = a | b | c | ab | bc | undeclared
type Edit = same | instructions | tables(Tables) | removed | added
data Slot { tables: Tables, change: Edit, applied_at: u8 }

fn sketch_of(name: Int, tables: Tables) -> Text {
  "{name}:{if tables is :undeclared { "" } else { tables.name }}"
}

test "a plan is safe, ends with the folder's database, and is as short as can be" (
  slots: [Slot; 6],
  is_shuffled: Bool,
) {
  var before = List<(u8, Text)>(), now = List<Text>()
  for name, slot in slots {
    sketch = sketch_of(name, slot.tables)
    if slot.change is not :added { before.push((slot.applied_at, sketch)) }
    match slot.change {
      :same | :added => now.push(sketch)
      :instructions => now.push("{sketch}:new")
      :tables(tables) => now.push(sketch_of(name, tables))
      :removed => {}
    }
  }

  if is_shuffled { before.sort() }
  applied = scripts(before.map(entry => copy entry.1).join(" "))
  wanted = scripts(now.join(" "))

  plan = steps(applied, wanted)
  expect after(applied, plan) is some(ended) and built_from(ended) == built_from(wanted)
  expect plan.size == fewest_steps(applied, wanted)

  // A run that's paused or stopped picks up where it left off.
  for done in 0..=plan.size {
    expect after(applied, plan[..done]) is some(midway) and steps(midway, wanted) == plan[done..]
  }
}
