// One tab's marks: those that were saved when it last read them, and those that it has yet to save.
import ./bookmark { Bookmark }
import ./career { Career, Taught }
import ./looks { Looks }

pub type Markbook {
  pub readonly saved: Career,
  pub readonly unsaved: List<Taught>,
  // The saved marks go on noting a loss if there's no room to note that it's been told.
  is_loss_told: Bool,
}
  // No class is saved twice. None waits to be saved twice, or once it's been saved or listed as
  // cleared.
  claim @saved.classes.all_distinct(class => class.id)
  claim @unsaved.all_distinct(class => class.id)
  claim every class in @unsaved { not @saved.has_taught(class.id) }

pub fn Markbook.new(saved: Career) -> Markbook {
  proved require saved.classes.all_distinct(class => class.id)

  Markbook { saved, unsaved: [], is_loss_told: false }
}

// What the tab shows, and tries to save.
pub fn Markbook.career(self) -> Career {
  claim result.classes == @saved.classes + @unsaved and result.cleared == @saved.cleared
  claim result.classes.all_distinct(class => class.id)

  Career {
    ..@saved,
    classes: @saved.classes + @unsaved,
    has_untold_loss: @saved.has_untold_loss and not @is_loss_told,
  }
}

// Only the first try at a class counts, since a second has had more than one look.
pub fn Markbook.add(edit self, class: Taught) {
  spec is_new = not old @saved.cleared.has(class.id)
    and every earlier in old @saved.classes + old @unsaved { earlier.id != class.id }
  claim @unsaved == if is_new { old @unsaved + [class] } else { old @unsaved }
  claim @saved == old @saved and @is_loss_told == old @is_loss_told

  if @saved.has_taught(class.id) or @unsaved.any(earlier => earlier.id == class.id) { return }
  @unsaved.push(class)
}

// `stored` is what's saved now. A class stops waiting only if it's there, or the marks were
// cleared.
pub fn Markbook.take_in(edit self, stored: Career, begun: Looks) {
  proved require stored.classes.all_distinct(class => class.id)
  claim @saved == stored
  claim every class: Taught {
    @unsaved.has(class)
      == (old @unsaved.has(class)
        and not stored.has_taught(class.id)
        and not stored.is_cleared_since(old @saved, begun))
  }

  @unsaved.retain(class => not stored.has_taught(class.id))
  if stored.is_cleared_since(@saved, begun) { @unsaved.clear() }
  @is_loss_told =
    @is_loss_told and stored.has_untold_loss and stored.classes.starts_with(@saved.classes)
  @saved = stored
}

pub fn Markbook.tell_loss(edit self) { @is_loss_told = true }

// `other` is the tab that saves or clears, and it has read the same marks as this one.
pub proof fn only_clearing_takes_marks(
  book: Markbook,
  other: Markbook,
  kept: Bookmark?,
  begun: Looks,
) {
  require other.saved == book.saved
  claim every class in book.career().classes {
    shown_after(book, other.career(), begun).any(shown => shown.id == class.id)
  }

  claim if not other.career().marked_classes(kept).is_empty() {
    shown_after(book, other.career().after_clearing(kept), begun).is_empty()
  }
}

fn shown_after(take book: Markbook, stored: Career, begun: Looks) -> List<Taught> {
  proved require stored.classes.all_distinct(class => class.id)

  book.take_in(stored, begun)
  book.career().classes
}
