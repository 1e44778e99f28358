import icons { Icon }
import router
import widgets/dialog
import widgets/shortcuts { Command }
import widgets/toasts
import ./clearing
import ./game
import ./marking
import ./met
import ./rules/career { Career }
import ./rules/lesson { Lesson }
import ./rules/lineup { lineup_size }
import ./screens/classroom { Classroom }
import ./screens/report { Report }
import ./shelf

// However a lesson begins, its class hasn't been met before.
claim before Lesson.new(class) { met.take_first_look(class) returned true }

// A lesson carries on only from what the browser keeps now, and not from what a tab remembers.
claim before Lesson.resume(bookmark) {
  any shelf.read() returned kept { kept == bookmark }
}

claim before shelf.put(bookmark) {
  any shelf.read() returned kept { bookmark.may_replace(kept) }
}

claim before game.give_up(_) { dialog.confirm returned true }

// Marks are only cleared after a yes to the question about them.
claim before marking.clear_without_asking() { clearing.confirm_clearing returned true }
claim never uses Career.after_clearing except [marking.clear_without_asking]

// These go by what's really saved. A slot stops doing so once a save of its own has failed.
claim never uses Storage.set except [
  marking.save,
  met.save,
  marking.clear_without_asking,
  shelf.put,
  shelf.clear,
]

const picks = List.filled_by(lineup_size, place => Command {
  id: place,
  label: "Pick face {place + 1}",
  keys: "{place + 1}",
})

task guard_against_reload {
  run while game.is_under_way and not game.is_kept

  await router.ask_before_leaving(game.leaving_question)
}

view Page() {
  var listener = shortcuts.Listener()

  fn hear(key: KeyEvent) {
    if key.repeat {
      // A held key would go on pressing a button, and run through the whole class.
      if key.key == "Enter" { key.prevent_default() }
    } else if game.lesson?.stage == :calling and @listener.press(key, picks) is some(place) {
      game.point_at(place)
    }
  }

  <div class="school light" on.keydown={hear(event)}>
    <header class="ceiling">
      <span class="name">"Roll Call on the Ceiling"</span>
      if game.lesson is not none {
        <button class="ghost" on.click={game.leave()}>
          <Icon name={icons.door_open}/>"Staff room"
        </button>
      }
    </header>
    <main>
      if game.lesson is some(lesson) and lesson.stage == :reporting {
        <Report lesson={lesson}/>
      } else {
        <Classroom/>
      }
    </main>
    <dialog.ConfirmDialog/>
    <toasts.ToastList/>
  </div>
}
