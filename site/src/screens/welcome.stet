import router
import ../art/figure { Figure }
import ../clearing
import ../game
import ../marking
import ../met { has_met }
import ../reconciling
import ../rules/bookmark { Bookmark, unfinished_lesson }
import ../rules/invitation
import ../rules/roster { ClassId, Day, enroll }
import ../rules/schedule { ClassSize }
import ../shelf
import ./furniture { Blackboard }
import ./unsaved { UnsavedWarning }

const poster_class = ClassId { number: 12, size: :small }

pub view WelcomeScene() {
  <Blackboard class="title">
    <p>"Today’s lesson: levitation"</p>
    <h1>
      "Roll Call " <span class="small-words">"on the "</span> <span class="topsy">"Ceiling"</span>
    </h1>
    <p>"Would you know a face upside down?"</p>
  </Blackboard>
  for seat, pupil in enroll(poster_class) key seat {
    <div class="extra extra-{seat}"><Figure child={pupil.child}/></div>
  }
}

table day_label(day: Day) -> Str {
  :ordinary => "Ordinary day"
  :twins    => "Twins day"
}

pub view WelcomeNote() {
  live code = router.query("class")
  var day = invitation.read_code(@code else "")?.day else Day.ordinary
  var has_lost_marks = false

  task check_saves {
    reconciling.reconcile_saves()
    @has_lost_marks = marking.take_news_of_loss()

    // Once the marks have been cleared, the warning would seem to be about those.
    earlier = marking.career
    await until marking.career.is_cleared_since(earlier, met.looks)
    @has_lost_marks = false
  }

  <div class="welcome">
    <UnsavedWarning/>
    if @has_lost_marks {
      <p class="alert warning loss" role="alert">"Some saved marks couldn’t be read."</p>
    }
    if reconciling.has_dropped_lesson {
      <p class="alert warning loss" role="alert">
        "Your saved lesson couldn’t be read, so it’s been dropped."
      </p>
    }
    if shelf.bookmark is some(kept) { <KeptLesson bookmark={kept}/> }
    <div class="letter">
      <h2>"Dear Substitute,"</h2>
      <p>
        "You get "
        <strong>"one look"</strong>
        " at each pupil, so make it count. Look-alikes are "
        "visiting today, with the very same hair and clothes. Some have a "
        <strong>"different nose or mouth"</strong>
        ". Others have the " <strong>"same features, spaced differently"</strong>
        ". And don’t let anyone read page 12 aloud."
      </p>
      if @day == :twins {
        <p>
          "P.S. This class has " <strong>"twins"</strong>
          ", who differ only in those same ways. Both may turn up when you call one, so learn "
          <strong>"which name goes with which face"</strong> "."
        </p>
      }
    </div>
    <Choices code={@code} day={edit @day}/>
    if clearing.has_marks {
      <button class="link clear" on.click={clearing.ask_then_clear()}>"Clear my marks"</button>
    }
  </div>
}

view KeptLesson(bookmark: Bookmark) {
  size = bookmark.id.size
  news = match bookmark.progress {
    :meeting(index) => "Your lesson had got to pupil {index + 1} of {size.pupils}."
    :levitating => "Your lesson had got to the levitation."
    :calling(_) if bookmark.is_finished() => "You answered all {size.calls()} calls."
    :calling(places) => "Your lesson had got to call {places.size + 1} of {size.calls()}."
  }

  <div class="kept">
    <p>{news}</p>
    if bookmark.is_finished() {
      <button class="raised" on.click={game.carry_on()}>"See your report"</button>
    } else {
      <button class="primary" on.click={game.carry_on()}>"Carry on"</button>
    }
  </div>
}

view Choices(code: Text?, edit day: Day) {
  live sent = invitation.read_code(code else "")
  var size = @sent?.size else ClassSize.small
  live is_invited = @sent is some(id) and id.size == @size and id.day == @day and not has_met(id)
  live unfinished = unfinished_lesson(shelf.bookmark)

  fn begin() {
    game.begin(@size, @day, wanted: if @is_invited { @sent } else { none })
  }

  <div class="choices">
    if @is_invited {
      <p class="invitation">"A friend has sent you this class."</p>
    } else if @sent is some(id) and id == @unfinished {
      <p class="invitation">"Or begin a new class."</p>
    } else if @sent is some(id) and has_met(id) {
      <p class="invitation">"You’ve met that class. Here’s a new one."</p>
    } else if code is not none and @sent is none {
      <p class="invitation">"That link is damaged. Here’s a new class."</p>
    }
    <div class="segmented" role="group" aria-label="Day">
      for choice in Day.all {
        <button aria-pressed={choice == @day} on.click={@day = choice}>{day_label(choice)}</button>
      }
    </div>
    <div class="segmented" role="group" aria-label="Class size">
      for choice in ClassSize.all {
        <button aria-pressed={choice == @size} on.click={@size = choice}>
          "{choice.pupils} pupils"
        </button>
      }
    </div>
    <button class={if @unfinished is none { "primary" } else { "raised" }} on.click={begin()}>
      "Meet the class"
    </button>
    <small>"{@size.pupils} faces to learn, then {@size.calls()} calls"</small>
  </div>
}
