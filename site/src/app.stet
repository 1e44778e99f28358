import widgets/shortcuts { Command }
import ./game
import ./rules/lineup { lineup_size }
import ./screens/classroom { Classroom }
import ./screens/report { Report }

const picks = List.filled_by(lineup_size, place => Command {
  id: place,
  label: "Pick face {place + 1}",
  keys: "{place + 1}",
})

view Page() {
  var listener = shortcuts.Listener()

  fn hear(key: KeyEvent) {
    if key.repeat {
      // A held key would go on pressing a button, and run through the whole class.
      if key.key == "Enter" { key.prevent_default() }
    } else if game.lesson?.stage == :calling and @listener.press(key, picks) is some(place) {
      game.point_at(place)
    }
  }

  <div class="school light" on.keydown={hear(event)}>
    <header class="ceiling"><span class="name">"Roll Call on the Ceiling"</span></header>
    <main>
      if game.lesson is some(lesson) and lesson.stage == :reporting {
        <Report lesson={lesson}/>
      } else {
        <Classroom/>
      }
    </main>
  </div>
}
