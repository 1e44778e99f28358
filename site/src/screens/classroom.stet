// The room stays in place from one stage to the next, and the teacher's notes lie below it.
import ../art/room { Room }
import ../game
import ../rules/lesson { Lesson }
import ./furniture { Paper }
import ./meeting { MeetingPrompt, MeetingScene }
import ./welcome { WelcomeNote, WelcomeScene }

pub view Classroom() {
  <Room>
    if game.lesson is some(lesson) { <Scene lesson={lesson}/> } else { <WelcomeScene/> }
  </Room>
  <div class="floor">
    <Paper class="notes">
      if game.lesson is some(lesson) { <Notes lesson={lesson}/> } else { <WelcomeNote/> }
    </Paper>
  </div>
}

view Scene(lesson: Lesson) {
  if lesson.stage is :meeting(seat) { <MeetingScene key={seat} pupil={lesson.pupils[seat]}/> }
}

view Notes(lesson: Lesson) {
  if lesson.stage is :meeting(seat) { <MeetingPrompt seat={seat} pupils={lesson.pupils.size}/> }
}
