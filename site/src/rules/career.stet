// The marks of every class that has been finished. One class is mostly luck, but several aren't.
import json { Json }
import ./marks { Comparison, Marks, Tally }
import ./roster { ClassId }

pub data Taught { id: ClassId, marks: Marks }
  where marks.tallies().all(tally => tally.asked == id.size.pupils)

pub Taught is Json

pub data Career { classes: List<Taught> = [] }
pub Career is Json

pub fn Career.has_taught(self, id: ClassId) -> Bool { @classes.any(class => class.id == id) }

// Only the first try at a class counts, since a second has had more than one look.
pub fn Career.add(edit self, class: Taught) {
  claim @classes == if old @has_taught(class.id) { old @classes } else { old @classes + [class] }

  if not @has_taught(class.id) { @classes.push(class) }
}

pub fn Career.marks(self) -> Marks {
  Marks {
    features: combine(@classes.map(class => class.marks.features)),
    spacing: combine(@classes.map(class => class.marks.spacing)),
  }
}

fn combine(comparisons: [Comparison]) -> Comparison {
  Comparison {
    upright: total(comparisons.map(comparison => comparison.upright)),
    inverted: total(comparisons.map(comparison => comparison.inverted)),
  }
}

fn total(tallies: [Tally]) -> Tally {
  Tally { right: tallies.sum(tally => tally.right), asked: tallies.sum(tally => tally.asked) }
}
