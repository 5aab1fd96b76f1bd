// A saved sequence is current exactly when running it again would give the same steps.
import server/db { Tx }
import ./access { Programmer }
import ./changes { Changes }
import ./planner { Step }
import ./runs { TooManySeams }
import ./sequence { Sequence }

// It's the sequence's own copy that runs, since its selection may have changed or gone.
fn run_again(caller: Programmer, edit tx: Tx, sequence: Sequence) -> List<Step> {
  own = sequence.summary.value
  runs.steps_for(caller, edit tx, own.filter, own.sort, own.retract_height_mm)
}

pub fn is_current(caller: Programmer, edit tx: Tx, sequence: Sequence) -> Bool {
  fresh = run_again(caller, edit tx, sequence) catch TooManySeams(_) { return false }
  fresh == sequence.saved_steps()
}

pub fn changes_to(caller: Programmer, edit tx: Tx, sequence: Sequence) -> Changes {
  changes.between(sequence.saved_steps(), run_again(caller, edit tx, sequence))
}
