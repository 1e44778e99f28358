// How far a lesson has got. That's all that has to be saved, as its class's number gives the rest.
import json { Json }
import ./lineup { Place }
import ./roster { ClassId }

// `places` has where the teacher pointed at each call so far.
pub type Progress = meeting(index: Int) | levitating | calling(places: List<Place>)
pub Progress is Json

pub data Bookmark { id: ClassId, progress: Progress } where is_reachable(progress, id)
pub Bookmark is Json { is_saved = true }

fn is_reachable(progress: Progress, id: ClassId) -> Bool {
  match progress {
    :meeting(index) => 0 <= index < id.size.pupils
    :levitating => true
    :calling(places) => places.size <= id.size.calls()
  }
}

pub fn Bookmark.is_finished(self) -> Bool {
  @progress is :calling(places) and places.size == @id.size.calls()
}

// What's kept is either an unfinished lesson or a report that's waiting. These give its class.
pub fn unfinished_lesson(kept: Bookmark?) -> ClassId? {
  bookmark = try kept
  if bookmark.is_finished() { none } else { bookmark.id }
}

pub fn waiting_report(kept: Bookmark?) -> ClassId? {
  bookmark = try kept
  if bookmark.is_finished() { bookmark.id } else { none }
}

// Whether a lesson at `earlier` is here already, or could get here by playing on.
pub fn Bookmark.follows(self, earlier: Bookmark) -> Bool {
  if @id != earlier.id { return false }

  match (earlier.progress, @progress) {
    (:meeting(was), :meeting(index)) => was <= index
    (:meeting(_), _) | (:levitating, :levitating | :calling(_)) => true
    (:calling(were), :calling(places)) => places.starts_with(were)
    else => false
  }
}

// Saving never turns a lesson back, and never takes the place of another that's unfinished.
pub fn Bookmark.may_replace(self, kept: Bookmark?) -> Bool {
  claim if result and kept is some(was) and not @follows(was) {
    was.is_finished() and was.id != @id
  }

  earlier = kept else return true
  if earlier.id == @id { @follows(earlier) } else { earlier.is_finished() }
}

pub proof fn bookmark_reads_back(bookmark: Bookmark) {
  claim json.try_decode<Bookmark>(json.encode(bookmark)) == bookmark
}
