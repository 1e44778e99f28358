// Every answer of the lesson, with a row for each pupil. Any mistake opens for a closer look.
import fields
import icons { Icon }
import extra/data_table
import widgets/dialog
import ../art/portrait { Portrait }
import ../rules/lesson { Answer, Lesson }
import ../rules/lineup { Disguise }
import ../rules/roster { twin_of }
import ../rules/schedule { Condition, Orientation }
import ./turntable { Turntable }

table Heading       | label: Str                   | orientation: Orientation | disguise: Disguise {
  features_upright  | "Nose or mouth, upright"     | :upright                 | :features
  features_inverted | "Nose or mouth, upside down" | :inverted                | :features
  spacing_upright   | "Spacing, upright"           | :upright                 | :spacing
  spacing_inverted  | "Spacing, upside down"       | :inverted                | :spacing
}

data Entry { seat: Int, name: Text, right: Int }
Entry is fields.Fields

fn entries(lesson: Lesson) -> List<Entry> {
  List
    .filled_by(lesson.pupils.size, seat => Entry {
      seat,
      name: lesson.pupils[seat].name,
      right: lesson.answers.count(answer => answer.call.seat == seat and answer.is_right()),
    })
    .sorted_by(entry => entry.name)
}

fn columns() -> List<data_table.Column> {
  calls = Heading.all.map(
    heading => data_table.column(heading.name, heading.label, sortable: false, has_data: false)
  )
  [data_table.column("name", "Pupil")]
    + calls
    + [data_table.column("right", "Right", numeric: true)]
}

fn answer_under(heading: Heading, seat: Int, answers: [Answer]) -> Answer? {
  condition = Condition { orientation: heading.orientation, disguise: heading.disguise }
  answers.first_where(answer => answer.call.seat == seat and answer.call.condition() == condition)
}

pub view Register(lesson: Lesson) {
  var opened: Answer? = none
  live table = data_table.table(entries(lesson), entry => entry.name, columns())

  <data_table.Table table={@table} label="The register" cards={false} class="entries">
    view cell(entry, field) {
      if Heading.from_name(field) is some(heading) {
        answer = answer_under(heading, entry.seat, lesson.answers) else return
        <Mark answer={answer} heading={heading} on.open={@opened = answer}/>
      } else if field == "name" {
        <div class="who">
          <Portrait child={lesson.pupils[entry.seat].child}/>
          <div>
            {entry.name}
            if twin_of(lesson.id, lesson.pupils, entry.seat) is some(twin) {
              " " <small>"Twin of {twin.name}"</small>
            }
          </div>
        </div>
      } else {
        "{entry.right} of {Heading.all.size}"
      }
    }
  </data_table.Table>
  if @opened is some(mistake) {
    <dialog.Dialog aria-label="A closer look" on.close={@opened = none}>
      <div class="row">
        <h2>"That wasn’t {mistake.call.name}"</h2>
        <button class="ghost icon end" aria-label="Close" on.click={@opened = none}>
          <Icon name={icons.x}/>
        </button>
      </div>
      <Turntable id="opened" mistake={mistake}/>
    </dialog.Dialog>
  }
}

view Mark(answer: Answer, heading: Heading, on.open) {
  if answer.is_right() {
    <span class="found"><Icon name={icons.check}/>"Found"</span>
  } else {
    (word, icon) = if answer.twin_picked() is none {
      ("Missed", icons.x)
    } else {
      ("Mixed up", icons.arrow_left_right)
    }
    <button
      class="link missed"
      aria-label="{word} {answer.call.name}: {heading.label}"
      on.click={on.open()}
    >
      <Icon name={icon}/>{word}
    </button>
  }
}
