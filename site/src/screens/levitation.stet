import ../art/figure { Figure }
import ../game
import ../rules/roster { Pupil }
import ./furniture { Prompt }

// The pupils go up behind their books, since the teacher has already had the one look.
pub view LevitationScene(pupils: [Pupil]) {
  <div class="class" role="img" aria-label="The whole class floats up and turns over">
    for seat, pupil in pupils key seat {
      <div class="reader" style.animation-delay="{500 + seat * 5 % pupils.size * 170}ms">
        <Figure child={pupil.child} is_reading/>
      </div>
    }
  </div>
  <p class="spell">"“Upsus daisius!”"</p>
}

pub view LevitationPrompt() {
  <Prompt
    heading="Somebody read page 12."
    advice="Now the visitors are mixed in, and the spell keeps cutting out. Find each pupil, whichever way up they are."
  >
    <button class="primary" autofocus on.click={game.move_on()}>"Call the roll"</button>
  </Prompt>
}
