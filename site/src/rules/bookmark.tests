fn read_small(progress: Str) -> Bookmark? {
  json.try_decode<Bookmark>(`{"id":{"number":417,"size":"small"},"progress":` + progress + "}")
}

test "a bookmark is read only if some play could reach it" {
  sixteen = "0,1,2,3,0,1,2,3,0,1,2,3,0,1,2,3"
  (reachable, beyond) = each(
    (`{"meeting":0}`, `{"meeting":-1}`),
    (`{"meeting":3}`, `{"meeting":4}`),
    (`"levitating"`, `"reporting"`),
    (`{"calling":[3]}`, `{"calling":[4]}`),
    (`{"calling":[` + sixteen + "]}", `{"calling":[0,` + sixteen + "]}"),
  )
  expect read_small(reachable) is not none and read_small(beyond) is none
}
