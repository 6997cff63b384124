// How a pass over the folder ended.
import ./ledger { Uncertain }
import ./plan { Reason, Step }

pub type Outcome =
  | in_step(script_count: Size)
  | paused(Step)
  | plan_paused(steps: List<Step>, reasons: List<Reason>)
  | uncertain(Uncertain)
  | unreadable(Text)
  | not_done(Step, reason: Text)  // The step failed, and left the database as it was.
