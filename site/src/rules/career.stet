// The marks of every class that has been finished. One class is mostly luck, but several aren't.
import json { Json }
import ./bookmark { Bookmark, waiting_report }
import ./lineup { Disguise }
import ./looks { Looks }
import ./marks { Comparison, Marks, Tally }
import ./roster { ClassId, Day }
import ./schedule { Orientation }

pub data Taught { id: ClassId, marks: Marks }
  where marks.tallies().all(tally => tally.asked == id.size.pupils)

pub Taught is Json

// A loss is saved with the marks until it's told, since the next save leaves no other trace of it.
// `cleared` names the classes whose marks have been deleted, so that no tab or kept report can
// save them again.
pub data Career {
  classes: List<Taught> = [],
  has_untold_loss: Bool = false,
  cleared: List<ClassId> = [],
}

pub Career is Json

// That's still so once its marks have been cleared.
pub fn Career.has_taught(self, id: ClassId) -> Bool {
  @classes.any(class => class.id == id) or @cleared.has(id)
}

// A clearing lengthens the record, unless damage has shortened it meanwhile. A new entry is then
// the only sign, but a damaged number makes one too, so it has to be a class that was really begun.
pub fn Career.is_cleared_since(self, earlier: Career, begun: Looks) -> Bool {
  if @cleared.size > earlier.cleared.size { return true }
  known = Set.of(earlier.cleared)
  @cleared.any(
    id => not known.has(id) and begun.classes.has(id) and @classes.all(class => class.id != id)
  )
}

spec fn is_report_of(kept: Bookmark?, id: ClassId) -> Bool {
  kept is some(report) and report.id == id and report.is_finished()
}

// The classes of both days that have marks, or whose kept report would save them.
pub fn Career.marked_classes(self, kept: Bookmark?) -> List<ClassId> {
  claim every id: ClassId {
    result.has(id)
      == ((any class in @classes { class.id == id })
        or is_report_of(kept, id) and not @cleared.has(id))
  }

  claim if @classes.all_distinct(class => class.id) { result.all_distinct(id => id) }

  var ids = @classes.map(class => class.id)
  if waiting_report(kept) is some(id) and not @has_taught(id) { ids.push(id) }
  ids
}

pub fn Career.after_clearing(self, kept: Bookmark?) -> Career {
  claim result.classes.is_empty() and not result.has_untold_loss
  claim every id: ClassId {
    result.cleared.has(id) == (@has_taught(id) or is_report_of(kept, id))
  }

  Career { cleared: @cleared + @marked_classes(kept) }
}

// How many of this day's classes have been finished.
pub fn Career.count(self, day: Day) -> Int { @classes.count(class => class.id.day == day) }

// It has every class's right answers in this condition, out of all the pupils who were taught.
spec fn is_true_total(
  tally: Tally,
  classes: [Taught],
  orientation: Orientation,
  disguise: Disguise,
) -> Bool {
  tally.right == classes.sum(class => class.marks.tally(orientation, disguise).right)
    and tally.asked == classes.sum(class => class.id.size.pupils)
}

// The totals of this day's classes, and of no others.
pub fn Career.marks(self, day: Day) -> Marks {
  claim every orientation: Orientation {
    every disguise: Disguise {
      is_true_total(
        result.tally(orientation, disguise),
        @classes.filter(class => class.id.day == day),
        orientation,
        disguise,
      )
    }
  }

  classes = @classes.filter(class => class.id.day == day)
  Marks { features: compare(classes, :features), spacing: compare(classes, :spacing) }
}

fn compare(classes: [Taught], disguise: Disguise) -> Comparison {
  Comparison {
    upright: total(classes, :upright, disguise),
    inverted: total(classes, :inverted, disguise),
  }
}

fn total(classes: [Taught], orientation: Orientation, disguise: Disguise) -> Tally {
  claim is_true_total(result, classes, orientation, disguise)

  Tally {
    right: classes.sum(class => class.marks.tally(orientation, disguise).right),
    asked: classes.sum(class => class.marks.tally(orientation, disguise).asked),
  }
}
