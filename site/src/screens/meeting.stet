import ../art/figure { Figure }
import ../game
import ../rules/roster { Pupil, Twin }
import ../rules/wording
import ./furniture { Blackboard, Prompt }

pub view MeetingScene(pupil: Pupil, twin: Twin?) {
  <div class="meeting">
    <div class="pupil" role="img" aria-label="{pupil.name}: {wording.describe(pupil.child)}">
      <Figure child={pupil.child}/>
    </div>
    <Blackboard class="nameplate">
      <h1>{pupil.name}</h1>
      if twin is some(other) { <p class="twin">"Twin of {other.name}"</p> }
      <p>{pupil.note}</p>
    </Blackboard>
  </div>
}

pub view MeetingPrompt(index: Int, pupils: Int) {
  <Prompt
    heading="Pupil {index + 1} of {pupils}"
    advice="This is your one look."
    tip="Note the nose and the mouth, and where the eyes and the mouth sit."
  >
    <button class="primary" autofocus on.click={game.move_on()}>
      if index + 1 < pupils { "Next pupil" } else { "Begin the lesson" }
    </button>
  </Prompt>
}
