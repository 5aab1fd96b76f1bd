// What has to change for a fixture's seams to become a CAD sheet's rows. It uses no database.
import json { Json }
import sql { Row }
import server/row_ids
import ./cad_sheet { Entry }

// A seam that the fixture has now.
pub data Stored is Row { id: Int, entry: Entry }

pub data Revision {
  added: List<Entry>,  // in the order of their rows
  changed: List<Entry>,
  removed: List<Stored>,
  unchanged: Int,
}

// The seams and the rows have the same labels, and the same values under each.
spec fn are_the_rows(stored: [Stored], entries: [Entry]) -> Bool {
  entries.all(entry => stored.any(seam => seam.entry.label == entry.label))
    and stored.all(seam => entries.any(entry => entry.label == seam.entry.label))
    and entries.all(
      entry => stored.all(seam => seam.entry.label != entry.label or seam.entry == entry)
    )
}

// Every row has a label, so a seam without one is always removed.
pub fn between(stored: [Stored], entries: [Entry]) -> Revision {
  // Each row is written, unless its seam is already just like it.
  claim every entry in entries {
    result.added.has(entry) or result.changed.has(entry) or stored.any(seam => seam.entry == entry)
  }

  // Nothing else is written, and a row is only added if no seam has its label.
  claim every entry in result.added {
    entries.has(entry) and stored.all(seam => seam.entry.label != entry.label)
  }

  claim every entry in result.changed {
    entries.has(entry)
      and stored.any(seam => seam.entry.label == entry.label and seam.entry != entry)
  }

  // A seam is removed exactly when no row has its label.
  claim every seam: Stored {
    result.removed.has(seam)
      == (stored.has(seam) and entries.all(entry => entry.label != seam.entry.label))
  }

  // Once the seams are the rows, there's nothing more to do.
  claim if are_the_rows(stored, entries) {
    result.added.is_empty() and result.changed.is_empty() and result.removed.is_empty()
  }

  before = Map.of(stored, seam => (seam.entry.label, seam.entry))
  labels = Set.of(entries.map(entry => entry.label))
  Revision {
    added: entries.filter(entry => not before.has(entry.label)),
    changed: entries.filter(entry => before.get(entry.label) is some(was) and was != entry),
    removed: stored.filter(seam => not labels.has(seam.entry.label)),
    unchanged: entries.count(entry => before.get(entry.label) == some(entry)),
  }
}

// The lists have labels, in byte order.
pub data Report is Json {
  added: List<Text>,
  changed: List<Text>,
  removed: List<Text>,
  unchanged: Int,
}

// It's a record of what one load did, so a retry gets it even if those seams have since gone.
pub Report is row_ids.Searchable {
  skip added
  skip changed
  skip removed
}

pub fn Revision.report(self) -> Report {
  Report {
    added: @added.map(entry => entry.label).sorted(),
    changed: @changed.map(entry => entry.label).sorted(),
    removed: @removed.map(seam => seam.entry.label).sorted(),
    unchanged: @unchanged,
  }
}
