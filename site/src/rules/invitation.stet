// A class's code goes in a link, so that a friend can teach the same pupils. It reads as
// "small-417".
import ./roster { ClassId, ClassNumber }
import ./schedule { ClassSize }

pub fn code_for(id: ClassId) -> Text { "{id.size.name}-{id.number}" }

pub fn read_code(code: Str) -> ClassId? {
  (size, some(number)) = code.cut('-') else return none
  ClassId { number: try ClassNumber.of(try number.to_int()), size: try ClassSize.from_name(size) }
}

pub proof fn code_reads_back(id: ClassId) { claim read_code(code_for(id)) == id }

expect read_code("medium-417") == ClassId { number: 417, size: :medium }
expect read_code(each("", "417", "small-", "small-0", "small-100000", "huge-417")) is none
