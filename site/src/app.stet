import icons { Icon }
import router
import widgets/dialog
import widgets/shortcuts { Command }
import widgets/toasts
import ./game
import ./rules/lesson { Lesson }
import ./rules/lineup { lineup_size }
import ./screens/classroom { Classroom }
import ./screens/report { Report }

// However a lesson begins, its class hasn't been met before.
claim before Lesson.new(class) { game.take_first_look(class) returned true }

const picks = List.filled_by(lineup_size, place => Command {
  id: place,
  label: "Pick face {place + 1}",
  keys: "{place + 1}",
})

const leaving_question = "Leave this class?"

task guard_against_reload {
  run while game.is_under_way

  await router.ask_before_leaving(leaving_question)
}

action go_to_staff_room() {
  skip if running

  if game.is_under_way {
    is_sure = await dialog.confirm(
      leaving_question,
      detail: "You won’t get a report for it.",
      accept: "Leave",
      decline: "Stay",
    )
    if not is_sure { return }
  }

  game.leave()
}

view Page() {
  var listener = shortcuts.Listener()

  fn hear(key: KeyEvent) {
    if key.repeat {
      // A held key would go on pressing a button, and run through the whole class.
      if key.key == "Enter" { key.prevent_default() }
    } else if game.lesson?.stage == :calling and @listener.press(key, picks) is some(place) {
      game.point_at(place)
    }
  }

  <div class="school light" on.keydown={hear(event)}>
    <header class="ceiling">
      <span class="name">"Roll Call on the Ceiling"</span>
      if game.lesson is not none {
        <button class="ghost" on.click={go_to_staff_room()}>
          <Icon name={icons.door_open}/>"Staff room"
        </button>
      }
    </header>
    <main>
      if game.lesson is some(lesson) and lesson.stage == :reporting {
        <Report lesson={lesson}/>
      } else {
        <Classroom/>
      }
    </main>
    <dialog.ConfirmDialog/>
    <toasts.ToastList/>
  </div>
}
