// Plays on the page. A Teacher plays as a person does, by remembering what was drawn, and knows
// nothing of the game's state.
import test_tabs { BrowserTab, css, open_tab, wait }
import ./page { question }

// A glance at a child, which is enough to play by: the shapes of the nose and the mouth, where the
// parts are, and the fringe and the robe. tracing.tests compares whole drawings.
pub data Sighting { features: List<Text>, spacing: List<Text>, outfit: List<Text> }

pub fn look_at(tab: BrowserTab, within: Str) -> Sighting {
  Sighting {
    features: read_all(tab, within, [
      (".nose > :first-child", "d"),
      (".mouth > :first-child", "d"),
    ]),
    spacing: read_all(tab, within, [(".eye:first-child", "transform"), (".mouth", "transform")]),
    outfit: read_all(tab, within, [(".fringe", "d"), (".fringe", "fill"), (".robe", "fill")]),
  }
}

fn read_all(tab: BrowserTab, within: Str, parts: [(Str, Str)]) -> List<Text> {
  parts.map(((part, name)) => tab.attribute(css("{within} {part}"), name) else panic("it's drawn"))
}

pub fn member(place: Int) -> Text { ".member:nth-child({place + 1})" }

// `twins` has the other name on each nameplate that gave one.
pub data Teacher { tab: BrowserTab, memory: Map<Text, Sighting>, twins: Map<Text, Text> }

// Starts at the first introduction, and stops at the first call.
pub fn learn_class(tab: BrowserTab) -> Teacher {
  study_class(tab, _ => {})
}

// Does the same, and calls `study` with each pupil's name while they're being introduced.
pub fn study_class(tab: BrowserTab, study: fn(Str)) -> Teacher {
  var memory = Map<Text, Sighting>(), twins = Map<Text, Text>()
  while tab.count(css(".pupil")) == 1 {
    name = tab.texts(css("h1"))[0]
    memory[name] = look_at(tab, ".pupil")
    for line in tab.texts(css(".nameplate p")) {
      if line.strip_prefix("Twin of ") is some(twin) { twins[name] = twin }
    }

    study(name)
    wait(1s)
    tab.click(css("button.primary"))
  }

  wait(1s)
  tab.click("Call the roll")
  wait(1s)
  Teacher { tab, memory, twins }
}

// Follows a link to a class, and stops at the first call.
pub fn follow_link(code: Str, browser: Str = "own") -> Teacher {
  tab = open_tab("/?class={code}", browser: browser)
  tab.click("Meet the class")
  learn_class(tab)
}

pub fn Teacher.name_called(self) -> Text {
  @tab.texts(css("h2"))[0].replace("Which one is ", "").replace("?", "")
}

pub fn Teacher.pupil_called(self) -> Sighting {
  @memory.get(@name_called()) else panic("only pupils are called")
}

pub fn Teacher.lineup(self) -> List<Sighting> {
  List.filled_by(4, place => look_at(@tab, member(place)))
}

// The members as a screen reader describes them, without their numbers.
pub fn Teacher.descriptions(self) -> List<Text> {
  List.filled_by(4, place => {
    label = @tab.attribute(css(member(place)), "aria-label") else panic("it's labeled")
    label.replace("{place + 1}: ", "")
  })
}

// Finds the first member who differs from the pupil in just this many ways.
pub fn Teacher.find(self, differences: Int) -> Int {
  pupil = @pupil_called()
  found = @lineup().find_where(seen => {
    [0, 1].count(
      part => seen.features[part] != pupil.features[part]
        or seen.spacing[part] != pupil.spacing[part]
    ) == differences
  })

  found else panic("a lineup has such a member")
}

// Answers the call, and waits for the next.
pub fn Teacher.pick(self, place: Int) {
  @tab.click(css(member(place)))
  wait(2s)
}

// Plays a whole class, from the main button of the welcome or of a report. The script has a digit
// for each call, which is how many parts of the picked face differ, so 0 is a right answer.
// rules/playing.tests has the order of the calls. Returns the pupils' names, in the order that they
// were met.
pub fn teach_class(tab: BrowserTab, script: Str) -> List<Text> {
  tab.click(css("button.primary"))
  teacher = learn_class(tab)
  teacher.answer(script)
  teacher.memory.keys()
}

pub fn Teacher.answer(self, script: Str) {
  for digit in script.replace(" ", "").bytes { @pick(@find(digit - '0')) }
}

// The keys that get every call of small-417 right.
pub const keys_for_417 = "4331 4234 4421 2124"

// Answers a call with each of these keys. Spaces are ignored.
pub fn press_keys(tab: BrowserTab, keys: Str) {
  for key in keys.replace(" ", "").chars {
    tab.press("{key}")
    wait(2s)
  }
}

// Where the twin of the pupil who's called is standing, if they're in the lineup.
pub fn Teacher.find_twin(self) -> Int? {
  twin = try @twins.get(@name_called())
  @lineup().find(@memory.get(twin) else panic("a twin is a pupil"))
}

pub fn Teacher.find_visitor(self) -> Int {
  pupils = @memory.values()
  @lineup().find_where(seen => not pupils.has(seen)) else panic("a lineup has visitors")
}

// The bar that this call counts under, from 0 to 3, in the chart's order.
pub fn Teacher.bar(self) -> Int {
  is_by_spacing = @lineup().all(seen => seen.features == @pupil_called().features)
  2 * Int(is_by_spacing) + @tab.count(css(".lineup.inverted"))
}

// The script that gets every call of a class of four right.
pub const all_right = "0000 0000 0000 0000"

// Gets every call of each of these classes right, and stops at the last one's report.
pub fn finish(tab: BrowserTab, codes: [Str]) {
  for code in codes {
    tab.visit("/?class={code}")
    _ = teach_class(tab, all_right)
  }
}

pub fn clear_marks(tab: BrowserTab, classes: Str) {
  tab.click("Clear my marks")
  expect question(tab) == ["Clear the marks of {classes}?"]
  tab.click("Clear them")
}

// Answers the call with this key, or moves on if there's no call.
pub fn take_step(tab: BrowserTab, key: Int) {
  if tab.count(css(".lineup")) == 1 { tab.press("{key}") } else { tab.click(css("button.primary")) }
}
