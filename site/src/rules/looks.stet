// The classes that the teacher has had the one look at, whether or not they were finished.
import json { Json }
import ./roster { ClassId }
import ./salvage { salvage }

pub data Looks { classes: List<ClassId> = [] }
pub Looks is Json

pub fn read_looks(text: Str) -> Looks? {
  if json.try_decode<Looks>(text) is some(whole) and not whole.classes.is_empty() { return whole }
  Looks { classes: salvage<ClassId>(text) }
}

pub fn Looks.use_up(edit self, id: ClassId) {
  claim @classes == if old @classes.has(id) { old @classes } else { old @classes + [id] }

  if not @classes.has(id) { @classes.push(id) }
}

pub fn Looks.along_with(self, others: Looks) -> Looks {
  claim every id: ClassId {
    result.classes.has(id) == (@classes.has(id) or others.classes.has(id))
  }

  Looks { classes: @classes + others.classes.filter(id => not @classes.has(id)) }
}
