// Why taking a plan's steps leaves the database in step.
part of plan

// Undoing removes just those scripts, and keeps the rest in order.
proof fn replay_of_undoing(applied: [Script], undoing: [Step]) {
  require are_distinct(applied), every step in undoing { step.direction is :undo }

  spec kept = replayed(applied, undoing)
  claim are_distinct(kept)
  claim every script in kept { applied.has(script) and not has_step(undoing, :undo, script) }
  claim every script in applied { kept.has(script) or has_step(undoing, :undo, script) }
  claim every j in 0..kept.size {
    every i in 0..j { is_before(applied, kept[i], kept[j]) }
  }

  if undoing.size > 0 { replay_of_undoing(applied, undoing[..undoing.size - 1]) }
}

// Applying adds its scripts at the end.
proof fn replay_of_applying(applied: [Script], undoing: [Step], applying: [Step]) {
  require every step in applying { step.direction is :apply }
  claim replayed(applied, undoing + applying)
    == replayed(applied, undoing) + applying.map(step => step.script)

  if applying.size > 0 {
    replay_of_applying(applied, undoing, applying[..applying.size - 1])
  }
}

proof fn halves_are_in_step(applied: [Script], wanted: [Script], kept: [Script], added: [Script]) {
  require are_distinct(applied), are_distinct(wanted), are_distinct(kept)
  require every script in kept { applied.has(script) and has_alike(wanted, script) }
  require every script in added { wanted.has(script) }
  require every script in wanted { has_alike(kept, script) != added.has(script) }
  require every j in 0..kept.size {
    every i in 0..j { is_before(applied, kept[i], kept[j]) }
  }

  require every j in 0..added.size {
    every i in 0..j { is_before(wanted, added[i], added[j]) }
  }

  require every at, script in applied {
    if kept.has(script) { not lacks_forerunner(applied[..at], wanted, script) }
  }

  require every j in 0..wanted.size {
    every i in 0..j {
      if added.has(wanted[i]) and are_related(wanted[i], wanted[j]) { added.has(wanted[j]) }
    }
  }

  claim is_in_step(kept + added, wanted)
}
