import ../game
import ../rules/lesson { Lesson }
import ../rules/marks { Finding, Marks, mark }
import ./chart { Chart }
import ./furniture { Blackboard }

table remark(finding: Finding) -> Str {
  :flawless          => "Not one slip, either way up. Are you part bat?"
  :unharmed          => "You did at least as well upside down as upright."
  :spacing_suffered  => "Turning over hurt your eye for spacing most."
  :features_suffered => "Turning over hurt your eye for noses and mouths most."
  :both_suffered     => "Turning over hurt you equally with both kinds of visitor."
}

pub view Report(lesson: Lesson) {
  live right = lesson.answers.count(answer => answer.is_right())

  <div class="report">
    <header>
      <hgroup>
        <p>"Everyone is down. The head teacher’s report:"</p>
        <h1 tabindex="-1" autofocus>"You got {@right} of {lesson.answers.size} calls right."</h1>
      </hgroup>
      <div class="row">
        <button class="primary" on.click={game.begin_new_class(lesson.id.size)}>
          "Teach another class"
        </button>
      </div>
    </header>
    <Blackboard class="marks">
      <h2>"How often you knew them"</h2>
      <Results marks={mark(lesson.answers)}/>
    </Blackboard>
  </div>
}

view Results(marks: Marks) {
  <div class="results">
    <Chart marks={marks}/>
    <p class="finding">{remark(marks.finding())}</p>
    <p class="aside">
      "In experiments, turning a face over usually hurts spacing more than features. "
      "Each bar here is {marks.features.upright.asked} calls, so allow for luck."
    </p>
  </div>
}
