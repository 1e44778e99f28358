import widgets/tabs
import ../game
import ../marking
import ../rules/lesson { Answer, Lesson }
import ../rules/marks { Finding, Marks, MixUps, count_mix_ups, mark }
import ../rules/mistakes { worst_mistakes }
import ../rules/roster { Day }
import ./chart { Chart }
import ./furniture { Blackboard, Paper }
import ./register { Register }
import ./sharing { ShareButton }
import ./turntable { Turntable }
import ./unsaved { UnsavedWarning }

table remark(finding: Finding) -> Str {
  :flawless          => "Not one slip, either way up. Are you part bat?"
  :unharmed          => "You did at least as well upside down as upright."
  :spacing_suffered  => "Upside down, you lost the most on spacing."
  :features_suffered => "Upside down, you lost the most on noses and mouths."
  :both_suffered     => "Upside down, you lost as much on features as on spacing."
}

pub view Report(lesson: Lesson) {
  live right = lesson.answers.count(answer => answer.is_right())
  live mix_ups = if lesson.id.day == :twins { some(count_mix_ups(lesson.answers)) } else { none }
  live mistakes = worst_mistakes(lesson)

  <div class="report" class.arriving={game.is_settling}>
    <UnsavedWarning/>
    <header>
      <hgroup>
        <p>"Everyone is down. The head teacher’s report:"</p>
        <h1 tabindex="-1" autofocus>"You got {@right} of {lesson.answers.size} calls right."</h1>
      </hgroup>
      <div class="row">
        <ShareButton id={lesson.id}/>
        <button class="primary" on.click={game.begin(lesson.id.size, lesson.id.day)}>
          "Teach another class"
        </button>
      </div>
    </header>
    <Blackboard class="marks">
      <h2>"How often you knew them"</h2>
      if marking.career.count(lesson.id.day) > 1 {
        <ResultsSoFar latest={mark(lesson.answers)} mix_ups={@mix_ups} day={lesson.id.day}/>
      } else {
        <Results marks={mark(lesson.answers)} mix_ups={@mix_ups}/>
      }
    </Blackboard>
    <Paper class="mistakes">
      <h2>"Your worst mistakes, turned over"</h2>
      if @mistakes.is_empty() { <GoldStar/> } else { <WorstMistakes mistakes={@mistakes}/> }
    </Paper>
    <Paper class="register">
      <h2>"The register"</h2>
      if @right < lesson.answers.size {
        <p class="aside">"Open any miss to see who you picked."</p>
      }
      <Register lesson={lesson}/>
    </Paper>
  </div>
}

type Span = this_class | all_classes

view ResultsSoFar(latest: Marks, mix_ups: MixUps?, day: Day) {
  var span = Span.this_class
  live classes = if day == :twins { "twins classes" } else { "classes" }

  <tabs.Tabs
    id="span"
    aria-label="Classes"
    items={Span.all}
    selected={@span}
    on.select={@span = value}
  >
    view label(choice) {
      if choice == :this_class {
        "This class"
      } else {
        "All {marking.career.count(day)} {@classes}"
      }
    }
  </tabs.Tabs>
  <tabs.Panel id="span">
    match @span {
      :this_class => <Results marks={latest} mix_ups={mix_ups}/>
      :all_classes => <Results marks={marking.career.marks(day)}/>
    }
  </tabs.Panel>
}

view Results(marks: Marks, mix_ups: MixUps? = none) {
  <div class="results">
    <Chart marks={marks}/>
    if mix_ups is some(mixed) {
      <p class="mix-ups">
        "You mixed up twins in {mixed.upright + mixed.inverted} of {mixed.calls} calls: "
        "{mixed.upright} upright, {mixed.inverted} upside down."
      </p>
    }
    <p class="finding">{remark(marks.finding())}</p>
    <p class="aside">
      "In experiments, turning a face over usually hurts spacing more than features. "
      "Each bar here is {marks.features.upright.asked} calls, so allow for luck. "
      "Earlier lineups can help with later ones."
    </p>
  </div>
}

view WorstMistakes(mistakes: [Answer]) {
  var rank = 0

  <tabs.Tabs
    id="mistakes"
    aria-label="Worst mistakes"
    items={List.filled_by(mistakes.size, index => index)}
    selected={@rank}
    on.select={@rank = value}
  >
    view label(index) { "{index + 1}. {mistakes[index].call.name}" }
  </tabs.Tabs>
  <tabs.Panel id="mistakes">
    <Turntable key={@rank} id="worst" mistake={mistakes[@rank]}/>
  </tabs.Panel>
}

view GoldStar() {
  <div class="star">
    <svg viewBox="-55 -55 110 105" role="img" aria-label="A gold star">
      <path d="M0 -50 L14 -19 L48 -15 L23 8 L29 41 L0 24 L-29 41 L-23 8 L-48 -15 L-14 -19 Z"/>
    </svg>
    <p>"Nobody fooled you on the ceiling."</p>
  </div>
}
