// Reads the saved marks, whatever has happened to their text. A sound save has three parts:
//
//     {"classes":[…],"has_untold_loss":false,"cleared":[…]}
//
// Each class that can still be read survives. A loss is noted, and so brings a notice, unless the
// marks are known to be whole.
import json { Json }
import ./career { Career, Taught }
import ./roster { ClassId }
import ./salvage { salvage }

pub fn read_career(text: Str) -> Career {
  claim result.classes.all_distinct(class => class.id)

  if json.try_decode<Career>(text) is some(whole) { return check_classes(whole, text) }

  // The record of cleared classes holds no marks. So if the damage is only there, the record keeps
  // the entries that it can, and that's no loss.
  cleared = salvage<ClassId>(text.cut_text(`"cleared"`).1 else "")
  if read_without_cleared(text) is some(marks) {
    return check_classes(Career { ..marks, cleared }, text)
  }

  // Any other damage may have taken a class. There's no telling, so it's always a loss.
  Career { classes: first_of_each(salvage<Taught>(text)), has_untold_loss: true, cleared }
}

// Reads a save as if it ended before the record of cleared classes. The record's own name may be
// what's damaged, so this cuts after the value before it, which is the only Bool in a save. If
// that's `true`, there's nothing to find out, as a notice is already due.
fn read_without_cleared(text: Str) -> Career? {
  no_loss = "false"
  (before, some(_)) = text.cut_text(no_loss) else return none
  json.try_decode<Career>("{before}{no_loss}\}")
}

// Damage can leave good JSON behind, so a list of classes that was read may still be wrong.
fn check_classes(found: Career, text: Str) -> Career {
  if found.classes.is_empty() { check_empty_list(found, text) } else { drop_repeats(found) }
}

// A class that's there twice counts once. That's a loss, as the second may have been another class
// until its number was damaged.
fn drop_repeats(found: Career) -> Career {
  classes = first_of_each(found.classes)
  has_repeat = classes.size != found.classes.size
  Career { ..found, classes, has_untold_loss: found.has_untold_loss or has_repeat }
}

// A list that's missing, or whose name is damaged, reads as an empty one.
fn check_empty_list(found: Career, text: Str) -> Career {
  // Classes under a damaged name survive, but that may not be all of them.
  strays = first_of_each(salvage<Taught>(text))

  // Every save has a list, even with nothing in it. A text with none, such as `{}`, has lost it.
  has_no_list = not text.has('[')
  has_untold_loss = found.has_untold_loss or not strays.is_empty() or has_no_list
  Career { ..found, classes: strays, has_untold_loss }
}

fn first_of_each(found: [Taught]) -> List<Taught> {
  claim result.all_distinct(class => class.id)
  claim every class in found {
    any kept in result { kept.id == class.id }
  }

  claim every kept in result { found.has(kept) }

  var classes = List<Taught>(), seen = Set<ClassId>()
  for class in found {
    if seen.has(class.id) { continue }
    seen.add(class.id)
    classes.push(class)
  }

  classes
}

// What read_career gave. No proof can follow a value through a storage.slot, so the slot holds this
// type, which brings the claim along. Its saved form is just the Career's.
pub type CheckedCareer { pub readonly career: Career }
  claim @career.classes.all_distinct(class => class.id)

pub fn CheckedCareer.empty() -> CheckedCareer { CheckedCareer { career: Career {} } }

pub fn CheckedCareer.read(text: Str) -> CheckedCareer? {
  CheckedCareer { career: read_career(text) }
}

pub CheckedCareer is StandIn {
  fn stand_in(self) -> Career { @career }

  fn from_stand_in(take career: Career) -> CheckedCareer? {
    CheckedCareer { career: drop_repeats(career) }
  }
}
