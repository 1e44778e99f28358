// Shows who was picked beside who was called, and slowly turns them both the right way up.
import icons { Icon }
import math { pi }
import page
import ../art/portrait { Guide, Portrait }
import ../rules/lesson { Answer }
import ../rules/mistakes { differences }
import ../rules/wording

const half_turn = 180
const turn_milliseconds = 6000.0

pub view Turntable(id: Literal, mistake: Answer) {
  var turned = if mistake.call.orientation == :inverted { 0 } else { half_turn }
  live is_upright = @turned == half_turn
  live pupil = mistake.call.lineup.pupil
  live changes = differences(mistake.picked(), @pupil)

  action turn() {
    restart if running

    @turned = 0
    start = await Window.next_frame()
    while @turned < half_turn {
      now = await Window.next_frame()
      @turned = eased_degrees(now - start)
    }
  }

  task turn_once_seen {
    if Window.matches_media("(prefers-reduced-motion: reduce)") { return }
    await sleep(1s)
    while not is_in_view(id) { await sleep(250ms) }
    if @turned == 0 { turn() }
  }

  <div class="turntable">
    <div class="pair" id={id}>
      for is_pupil in [false, true] {
        <figure class={if is_pupil { "real" } else { "visitor" }}>
          <Portrait
            child={if is_pupil { @pupil } else { mistake.picked() }}
            degrees={half_turn - @turned}
          >
            for change in @changes if @is_upright { <Guide difference={change} pupil={@pupil}/> }
          </Portrait>
          <figcaption>
            if is_pupil {
              "The real {mistake.call.name}"
            } else if mistake.twin_picked() is some(twin) {
              "You picked {twin}"
            } else {
              "You picked"
            }
          </figcaption>
        </figure>
      }
    </div>
    <div class="explanation" role="status">
      if not @is_upright { <p class="muted">"Can you see the difference yet?"</p> }
      for change in @changes if @is_upright {
        <p>{wording.explain(change, mistake.picked(), @pupil, mistake.call.name)}</p>
      }
    </div>
    <div class="handle">
      <input
        type="range"
        aria-label="Turn by hand"
        min="0"
        max={half_turn}
        value={edit @turned}
        on.input={turn.stop()}
      />
      <button on.click={turn()}><Icon name={icons.rotate_ccw}/>"Turn slowly"</button>
    </div>
  </div>
}

fn eased_degrees(milliseconds: F64) -> Int {
  progress = min(milliseconds / turn_milliseconds, 1.0)
  (F64(half_turn) * (1.0 - (pi * progress).cos()) / 2.0).round().to_int_clamped(0, half_turn)
}

// On a phone the faces start below the chart, and shouldn't turn while nobody is watching.
fn is_in_view(id: Str) -> Bool {
  box = page.rect(page.id_selector(id)) else return false
  0.0 <= box.y + box.height / 2.0 <= F64(Window.size().1)
}
