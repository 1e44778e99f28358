// The room stays in place from one stage to the next, and the teacher's notes lie below it.
import ../art/room { Room }
import ../game
import ../rules/lesson { Lesson }
import ../rules/roster { twin_of }
import ../rules/twins { introductions }
import ./furniture { Paper }
import ./levitation { LevitationPrompt, LevitationScene }
import ./meeting { MeetingPrompt, MeetingScene }
import ./roll_call { RollCallPrompt, RollCallScene }
import ./welcome { WelcomeNote, WelcomeScene }

pub view Classroom() {
  live is_enchanted = game.lesson is some(lesson) and lesson.stage is not :meeting(_)
  live is_floating = game.lesson is some(lesson) and is_spell_holding(lesson)

  // classroom.css fits these two to a small screen.
  <div
    class="classroom"
    class.at-welcome={game.lesson is none}
    class.at-introduction={game.lesson?.stage is some(:meeting(_))}
  >
    <Room is_enchanted={@is_enchanted} is_floating={@is_floating}>
      if game.lesson is some(lesson) { <Scene lesson={lesson}/> } else { <WelcomeScene/> }
    </Room>
    <div class="floor">
      <Paper class="notes">
        if game.lesson is some(lesson) { <Notes lesson={lesson}/> } else { <WelcomeNote/> }
      </Paper>
    </div>
  </div>
}

fn is_spell_holding(lesson: Lesson) -> Bool {
  match lesson.stage {
    :meeting(_) | :reporting => false
    :levitating => true
    :calling | :answered => lesson.call().orientation == :inverted
  }
}

view Scene(lesson: Lesson) {
  match lesson.stage {
    :meeting(index) => {
      seat = introductions(lesson.id)[index]
      <MeetingScene
        key={seat}
        pupil={lesson.pupils[seat]}
        twin={twin_of(lesson.id, lesson.pupils, seat)}
      />
    }
    :levitating => <LevitationScene pupils={lesson.pupils}/>
    else => <RollCallScene key={lesson.turn()} lesson={lesson}/>
  }
}

view Notes(lesson: Lesson) {
  match lesson.stage {
    :meeting(index) => <MeetingPrompt index={index} pupils={lesson.pupils.size}/>
    :levitating => <LevitationPrompt/>
    else => <RollCallPrompt lesson={lesson}/>
  }
}
