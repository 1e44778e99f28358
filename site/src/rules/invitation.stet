// A class's code goes in a link, so that a friend can teach the same pupils. It reads as
// "small-417", or "twins-small-417".
import ./roster { ClassId, ClassNumber, Day }
import ./schedule { ClassSize }

table prefix(day: Day) -> Str {
  :ordinary => ""
  :twins    => "twins-"
}

pub fn code_for(id: ClassId) -> Text { "{prefix(id.day)}{id.size.name}-{id.number}" }

pub fn read_code(code: Str) -> ClassId? {
  day: Day = if code.starts_with(prefix(:twins)) { :twins } else { :ordinary }
  (size, some(number)) = code[prefix(day).size..].cut('-') else return none
  ClassId {
    number: try ClassNumber.of(try number.to_int()),
    size: try ClassSize.from_name(size),
    day,
  }
}

pub proof fn code_reads_back(id: ClassId) { claim read_code(code_for(id)) == id }

expect read_code("medium-417") == ClassId { number: 417, size: :medium }
expect read_code(each("", "417", "small-", "small-0", "small-100000", "huge-417")) is none

expect read_code("twins-small-417") == ClassId { number: 417, size: :small, day: :twins }

expect read_code(each("twins-417", "twins-small-0", "twins-twins-small-4", "ordinary-small-4"))
  is none
