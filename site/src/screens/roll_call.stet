import icons { Icon }
import ../art/figure { Figure }
import ../game
import ../rules/lesson { Answer, Lesson }
import ../rules/lineup { lineup_size }
import ../rules/roster { Day }
import ../rules/wording
import ./furniture { Prompt }

const replies: List<Text> = ["Here!", "Present!", "That’s me!"]

const protests: List<Text> = [
  "Who?", "Just visiting!", "Not me!", "I’m from Room 9!", "We’ve never met!",
]

pub view RollCallScene(lesson: Lesson) {
  live call = lesson.call()
  live answer = lesson.fresh_answer()

  <div
    class="lineup {@call.orientation.name}"
    class.answered={@answer is not none}
    role="group"
    aria-label="The lineup for {@call.name}"
    tabindex="-1"
    autofocus
  >
    for place in 0..lineup_size {
      member = @call.lineup.members[place]
      <button
        class="plain member"
        class.picked={@answer?.place == place}
        aria-label="{place + 1}: {wording.describe(member)}"
        on.click={game.point_at(place)}
      >
        <span class="body"><Figure child={member}/></span>
        if @answer is some(answer) and answer.place == place {
          <Reply answer={answer} turn={lesson.turn()} day={lesson.id.day}/>
        } else {
          <span class="tag">"{place + 1}"</span>
        }
      </button>
    }
  </div>
}

// A wrong answer doesn't show who was right, since that would be a second look. Nor does it say
// whether that was a twin or a visitor.
view Reply(answer: Answer, turn: Int, day: Day) {
  if answer.is_right() {
    <span class="tag right"><Icon name={icons.check}/>{replies[turn % replies.size]}</span>
  } else {
    protest = if day == :twins { "Not me!" } else { protests[turn % protests.size] }
    <span class="tag wrong"><Icon name={icons.x}/>{protest}</span>
  }
}

pub view RollCallPrompt(lesson: Lesson) {
  name = lesson.call().name
  (heading, advice) = match lesson.fresh_answer() {
    none => ("Which one is {name}?", "Pick a face, or press 1 to 4.")
    some(answer) if answer.is_right() => ("That’s {name}.", "Marked present.")
    some(_) if lesson.id.day == :twins =>
      ("That isn’t {name}.", "You’ve marked the wrong child present.")
    some(_) => ("That isn’t {name}.", "You’ve marked a visitor present.")
  }

  <Prompt heading={heading} advice={advice}><Progress lesson={lesson}/></Prompt>
}

view Progress(lesson: Lesson) {
  calls = lesson.id.size.calls()

  <div class="progress">
    <span>"Call {lesson.turn() + 1} of {calls}"</span>
    <div class="ticks" aria-hidden="true">
      for turn in 0..calls {
        match lesson.answers.get(turn)?.is_right() {
          some(true) => <span class="tick right"><Icon name={icons.check}/></span>
          some(false) => <span class="tick wrong"><Icon name={icons.x}/></span>
          none => <span class="tick"></span>
        }
      }
    </div>
  </div>
}
