// A sequence as it's saved. It has its own copy of its selection and its seams, so it stays as it
// was made, whatever happens to the library.
import format
import json { Json }
import sql { Row }
import server/row_ids { Id }
import ./access { Sequences }
import ./planner { Step }
import ./values { Coordinate }

// All of a sequence but its steps.
pub data Summary is Row {
  id: Id<Sequences>,
  name: Text,
  filter: Text,
  sort: Text,
  retract_height_mm: Coordinate?,
  created_at: Moment,
}

pub Summary is Json { writes_null = true }

pub type Steps = distinct List<Step>
pub Steps is Json { is_saved = true }

// Steps read back from their JSON just as they were.
claim every steps: Steps { json.try_decode<Steps>(json.encode(steps)) == steps }

// In its row and in its JSON, the summary's fields are beside the steps.
pub data Sequence is Json, Row { summary: format.Flat<Summary>, steps: json.AsText<Steps> }

// The steps are part of the sequence's own row, and outlast the seams that they were copied from.
pub Sequence is row_ids.Searchable { skip steps }

pub fn Sequence.saved_steps(self) -> [Step] { @steps.value.value }
