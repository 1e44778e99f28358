// No two names share an initial, since the game is meant to test a memory for faces.
pub const names: List<Text> = [
  "Ada", "Basil", "Cleo", "Dov", "Esme", "Femi", "Gus", "Hana", "Idris", "Juno", "Kit", "Luca",
  "Mabel", "Noor", "Otto", "Pia", "Quinn", "Ravi", "Suki", "Teo", "Uma", "Vesper", "Wren", "Yara",
  "Zeke",
]

// What the regular teacher has penciled beside a name. None of them says anything about a face.
pub const notes: List<Text> = [
  "Keeps a toad in a pencil case.",
  "Turned the bell into a goose. Twice.",
  "Says a dragon ate the homework. It did.",
  "Must not be lent a wand.",
  "Was invisible for most of last term.",
  "Hums in a key that wilts plants.",
  "Hands in essays before they are set.",
  "Hiccups small clouds when nervous.",
  "Has a shadow that arrives late.",
  "Is teaching the chalk to read.",
  "Swapped lunches with a ghost.",
  "Knows what happened to the piano.",
  "Sneezes glitter. Stand well back.",
  "Is followed everywhere by one bee.",
]
