// Reads what it can of a saved list, so that damage to one record costs no other.
import json { Json }

// Every whole record of this type in the text, in order. The rest of the text needn't be JSON.
pub fn salvage<T: Json + Owned>(text: Str) -> List<T> {
  var records = List<T>(), openings = List<Int>()
  for at, byte in text.bytes {
    if byte == '{' { openings.push(at) }
    if byte == '}' and openings.pop() is some(opening) {
      records.push(json.try_decode<T>(text[opening..=at]) else continue)
    }
  }

  records
}
