fn read_small(progress: Str) -> Bookmark? {
  json.try_decode<Bookmark>(`{"id":{"number":417,"size":"small"},"progress":` + progress + "}")
}

test "a bookmark is read only if some play could reach it" {
  sixteen = "0,1,2,3,0,1,2,3,0,1,2,3,0,1,2,3"
  (reachable, beyond) = each(
    (`{"meeting":0}`, `{"meeting":-1}`),
    (`{"meeting":3}`, `{"meeting":4}`),
    (`"levitating"`, `"reporting"`),
    (`{"calling":[3]}`, `{"calling":[4]}`),
    (`{"calling":[` + sixteen + "]}", `{"calling":[0,` + sixteen + "]}"),
  )
  expect read_small(reachable) is not none and read_small(beyond) is none
}

test "a lesson is unfinished until its last answer, and its report is waiting from then on" {
  id = ClassId { number: 417, size: :small }
  for progress in [Progress.meeting(0), :levitating, :calling(List.filled(15, 0))] {
    kept = Bookmark { id, progress }
    expect unfinished_lesson(kept) == id and waiting_report(kept) is none
  }

  finished = Bookmark { id, progress: :calling(List.filled(16, 0)) }
  expect unfinished_lesson(finished) is none and waiting_report(finished) == id
  expect unfinished_lesson(none) is none and waiting_report(none) is none
}
