// Works out the steps from the scripts that were applied to the ones that are wanted.
part proofs/plan

import json { Json }
import ./script { Script, Section, are_alike, are_related }

pub type Direction = apply | undo

pub data Step { direction: Direction, script: Script }
pub Step is Json

pub fn Step.section(self) -> read Section {
  claim result == if @direction is :undo { @script.down } else { @script.up }

  match @direction {
    :apply => @script.up
    :undo => @script.down
  }
}

pub fn Step.title(self) -> Text { "{@direction.name} {@script.name}" }

pub fn loses_data(planned: [Step]) -> Bool { planned.any(step => step.section().loses_data) }

// Gives the applied scripts the marks that the folder has for their undoing. The same instructions
// count as well as the same name, since a script may be renamed as it's marked.
pub fn with_undo_marks(take applied: List<Script>, wanted: [Script]) -> List<Script> {
  claim result.size == applied.size
    and every at, script in applied { gains_marks(script, wanted, result[at]) }

  marked = wanted.filter(script => script.down.loses_data)
  names = Set.of(marked.map(script => copy script.name))
  undos = Set.of(marked.map(script => copy script.down.instructions))
  for edit script in applied {
    if names.has(script.name) or undos.has(script.down.instructions) {
      script.down.loses_data = true
    }
  }

  applied
}

// Whether `now` is the saved script, with the undo's mark if it had one or the folder has one.
pub spec fn gains_marks(saved: Script, wanted: [Script], now: Script) -> Bool {
  now == Script { ..saved, down: Section { ..saved.down, loses_data: now.down.loses_data } }
    and now.down.loses_data
      == (saved.down.loses_data or any script in wanted {
        script.down.loses_data
          and (script.name == saved.name or script.down.instructions == saved.down.instructions)
      })
}

// Why a step is needed.
pub type Reason = vanished | edited | depends_on(Text) | must_follow(Text) | new | again

pub fn Reason.phrase(self) -> Text {
  match self {
    :vanished => "vanished"
    :edited => "edited"
    :depends_on(name) => "depends on {name}"
    :must_follow(name) => "must follow {name}"
    :new => "new"
    :again => "again"
  }
}

// `undo` has positions among the applied scripts, and `apply` among the wanted ones. Both rise.
data Plan { undo: List<Size>, undo_reasons: List<Reason>, apply: List<Size> }

// `applied` is in the order that its scripts were applied, and `wanted` in the folder's order.
pub fn steps(applied: [Script], wanted: [Script]) -> List<Step> {
  // Taking the steps leaves exactly the folder's scripts, with the related ones in its order.
  claim if are_distinct(applied) and are_distinct(wanted) {
    is_in_step(replayed(applied, result), wanted)
  }

  // What's undone is the script as it was applied, and what's applied is the folder's.
  claim every step in result {
    if step.direction is :undo { applied.has(step.script) } else { wanted.has(step.script) }
  }

  // A script is only undone after all the later ones that depend on it.
  claim every index, step in result {
    if step.direction is :undo {
      any at in 0..applied.size {
        applied[at] == step.script and every later in at + 1..applied.size {
          if are_related(applied[at], applied[later]) {
            has_step(result[..index], :undo, applied[later])
          }
        }
      }
    }
  }

  // Every wanted script is applied, unless it was already and isn't undone. (No script is in a
  // ledger twice, but if one were, a copy could stay while its twin was undone.)
  claim every script in wanted {
    has_step(result, :apply, script) or any at in 0..applied.size {
      are_alike(applied[at], script)
        and (has_twin(applied, at) or not has_step(result, :undo, applied[at]))
    }
  }

  // All the undoing comes first.
  claim every at in 1..result.size {
    if result[at].direction is :undo { result[at - 1].direction is :undo }
  }

  // Every script that was edited or has vanished is undone.
  claim every script in applied { has_alike(wanted, script) or has_step(result, :undo, script) }

  // The rest are spared, unless an earlier script on one of their tables is undone or has yet to
  // be applied.
  claim if are_distinct(applied) and are_distinct(wanted) {
    every at, script in applied {
      if has_step(result, :undo, script) and has_alike(wanted, script) {
        lacks_forerunner(applied[..at], wanted, script) or any earlier in applied[..at] {
          are_related(earlier, script) and has_step(result, :undo, earlier)
        }
      }
    }
  }

  // A script that's spared isn't applied again.
  claim if are_distinct(wanted) {
    every script in applied {
      has_step(result, :undo, script) or every step in result {
        step.direction is :undo or not are_alike(step.script, script)
      }
    }
  }

  // A database that's in step is left alone, whatever has happened to the marks.
  claim if differ_only_in_marks(applied, wanted) { result.is_empty() }

  // There's a reason for each step.
  claim result.size == reasons(applied, wanted).size

  plan = compare(applied, wanted)
  undoing = plan.undo.reversed().map(at => Step { direction: :undo, script: applied[at] })
  applying = plan.apply.map(at => Step { direction: :apply, script: wanted[at] })
  proof if are_distinct(applied) and are_distinct(wanted) {
    replay_of_undoing(applied, undoing)
    replay_of_applying(applied, undoing, applying)
    spec kept = replayed(applied, undoing)
    spec added = applying.map(step => step.script)
    prove every at, script in applied { has_step(undoing, :undo, script) == plan.undo.has(at) }
    prove every at, script in applied { kept.has(script) == not plan.undo.has(at) }
    prove every at, script in wanted { added.has(script) == plan.apply.has(at) }
    prove every at, script in wanted { has_alike(kept, script) == not plan.apply.has(at) }
    halves_are_in_step(applied, wanted, kept, added)
  }

  undoing + applying
}

// Returns the reason for each of `steps`, in the same order.
pub fn reasons(applied: [Script], wanted: [Script]) -> List<Reason> {
  plan = compare(applied, wanted)
  plan.undo_reasons.reversed() + plan.apply.map(at => reason_to_apply(applied, wanted[at]))
}

fn reason_to_apply(applied: [Script], script: Script) -> Reason {
  saved = applied.first_where(other => other.name == script.name) else return :new
  if are_alike(saved, script) { :again } else { :edited }
}

// The scripts that a database has after some steps, in the order that they went in.
pub spec fn replayed(applied: [Script], taken: [Step]) -> [Script] {
  step = taken.last() else return applied
  after_step(replayed(applied, taken[..taken.size - 1]), step)
}

pub spec fn after_step(applied: [Script], step: Step) -> [Script] {
  if step.direction is :apply { return applied + [step.script] }
  at = applied.find_last_where(script => script == step.script) else return applied
  applied.without(at)
}

pub spec fn is_in_step(applied: [Script], wanted: [Script]) -> Bool {
  are_distinct(applied)
    and (every script in wanted { has_alike(applied, script) })
    and (every script in applied { has_alike(wanted, script) })
    and every j in 0..applied.size {
      every i in 0..j {
        if are_related(applied[i], applied[j]) { is_before(wanted, applied[i], applied[j]) }
      }
    }
}

spec fn differ_only_in_marks(applied: [Script], wanted: [Script]) -> Bool {
  applied.size == wanted.size and every at, script in applied { are_alike(script, wanted[at]) }
}

spec fn has_alike(scripts: [Script], script: Script) -> Bool {
  any other in scripts { are_alike(other, script) }
}

spec fn is_before(scripts: [Script], first: Script, second: Script) -> Bool {
  every i in 0..scripts.size {
    every j in 0..scripts.size {
      if are_alike(scripts[i], first) and are_alike(scripts[j], second) { i < j }
    }
  }
}

spec fn has_step(planned: [Step], direction: Direction, script: Script) -> Bool {
  any step in planned { step.direction == direction and step.script == script }
}

spec fn has_twin(scripts: [Script], at: Int) -> Bool {
  any other in 0..scripts.size { other != at and scripts.get(other) == scripts.get(at) }
}

pub spec fn are_distinct(scripts: [Script]) -> Bool {
  every j in 0..scripts.size {
    every i in 0..j { not are_alike(scripts[i], scripts[j]) }
  }
}

// Whether the folder has a related script before this one that wasn't applied before it.
spec fn lacks_forerunner(applied_before: [Script], wanted: [Script], script: Script) -> Bool {
  any at in 0..wanted.size {
    are_alike(wanted[at], script) and any earlier in 0..at {
      are_related(wanted[earlier], script) and not has_alike(applied_before, wanted[earlier])
    }
  }
}

spec fn rises_below(positions: [Size], end: Int) -> Bool {
  (every at in positions { at < end }) and every j in 0..positions.size {
    every i in 0..j { positions[i] < positions[j] }
  }
}

spec fn has_to_move(applied: [Script], wanted: [Script], undo: [Size], at: Int) -> Bool {
  0 <= at < applied.size
    and (not has_alike(wanted, applied[at])
      or lacks_forerunner(applied[..at], wanted, applied[at])
      or any earlier in undo { earlier < at and are_related(applied[earlier], applied[at]) })
}

// An applied script stays if it's still wanted, whatever its marks, nothing that it depends on is
// being undone, and nothing that it would depend on has yet to be applied.
fn compare(applied: [Script], wanted: [Script]) -> Plan {
  claim rises_below(result.undo, applied.size) and rises_below(result.apply, wanted.size)
  claim result.undo_reasons.size == result.undo.size

  // The scripts that stay are the wanted ones that aren't to be applied.
  claim every at in 0..applied.size { result.undo.has(at) or has_alike(wanted, applied[at]) }
  claim every at in 0..wanted.size {
    result.apply.has(at) or any kept in 0..applied.size {
      are_alike(applied[kept], wanted[at]) and not result.undo.has(kept)
    }
  }

  // No script stays when one that it depends on is undone, or has yet to be applied.
  claim every undone in result.undo {
    every later in undone + 1..applied.size {
      if are_related(applied[undone], applied[later]) { result.undo.has(later) }
    }
  }

  claim every added in result.apply {
    every later in added + 1..wanted.size {
      if are_related(wanted[added], wanted[later]) { result.apply.has(later) }
    }
  }

  // The scripts that stay went in after those that they depend on in the folder.
  claim if are_distinct(wanted) {
    every at in 0..applied.size {
      result.undo.has(at) or not lacks_forerunner(applied[..at], wanted, applied[at])
    }
  }

  // No script is undone without a reason, or applied if it stays.
  claim if are_distinct(applied) and are_distinct(wanted) {
    every at in result.undo { has_to_move(applied, wanted, result.undo, at) }
  }

  claim if are_distinct(wanted) {
    every at in 0..applied.size {
      result.undo.has(at)
        or every added in result.apply { not are_alike(wanted[added], applied[at]) }
    }
  }

  claim if differ_only_in_marks(applied, wanted) {
    result.undo.is_empty() and result.apply.is_empty()
  }

  var undo = List<Size>(), apply = List<Size>.filled_by(wanted.size, at => at)
  var undo_reasons = List<Reason>()
  for position, script in applied {
    invariant rises_below(undo, position) and rises_below(apply, wanted.size)
    invariant every at in 0..wanted.size {
      apply.has(at)
        or any kept in 0..position { are_alike(applied[kept], wanted[at]) and not undo.has(kept) }
    }

    invariant if are_distinct(wanted) {
      every at in 0..position {
        undo.has(at) or every added in apply { not are_alike(wanted[added], applied[at]) }
      }
    }

    invariant if are_distinct(applied) and are_distinct(wanted) {
      every at in undo { has_to_move(applied, wanted, undo, at) }
    }

    invariant if differ_only_in_marks(applied, wanted) {
      undo.is_empty()
        and apply.size == wanted.size - position
        and every i in 0..apply.size { apply[i] == position + i }
    }

    reason: Reason = match apply.find_where(at => are_alike(wanted[at], script)) {
      none => if wanted.any(other => other.name == script.name) { :edited } else { :vanished }
      some(found) => if undo.first_where(at => are_related(applied[at], script)) is some(at) {
        :depends_on(applied[at].name)
      } else if apply[..found].first_where(at => are_related(wanted[at], script)) is some(at) {
        :must_follow(wanted[at].name)
      } else {
        _ = apply.remove(found)
        continue
      }
    }

    undo.push(position)
    undo_reasons.push(reason)
  }

  Plan { undo, undo_reasons, apply }
}
