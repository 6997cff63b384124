// Works out the steps from the scripts that were applied to the ones that are wanted.
import ./script { Script, Section, are_related }

pub type Direction = apply | undo

pub data Step { direction: Direction, script: Script }

pub fn Step.section(self) -> read Section {
  match @direction {
    :apply => @script.up
    :undo => @script.down
  }
}

pub fn Step.title(self) -> Text { "{@direction.name} {@script.name}" }

// `undo` has positions among the applied scripts, and `apply` among the wanted ones. Both rise.
data Plan { undo: List<Size>, apply: List<Size> }

// `applied` is in the order that its scripts were applied, and `wanted` in the folder's order.
pub fn steps(applied: [Script], wanted: [Script]) -> List<Step> {
  plan = compare(applied, wanted)
  undoing = plan.undo.reversed().map(at => Step { direction: :undo, script: applied[at] })
  applying = plan.apply.map(at => Step { direction: :apply, script: wanted[at] })
  undoing + applying
}

// An applied script stays if it's still wanted as it is, nothing that it depends on is being
// undone, and nothing that it would depend on has yet to be applied.
fn compare(applied: [Script], wanted: [Script]) -> Plan {
  var undo = List<Size>(), apply = List<Size>.filled_by(wanted.size, at => at)
  for position, script in applied {
    if apply.find_where(at => wanted[at] == script) is some(found)
        and not undo.any(at => are_related(applied[at], script))
        and not apply[..found].any(at => are_related(wanted[at], script)) {
      _ = apply.remove(found)
    } else {
      undo.push(position)
    }
  }

  Plan { undo, apply }
}
