// The figures in the closing report.
import json { Json }
import ./lesson { Answer, Lesson, shows_no_classmate_but_a_twin }
import ./lineup { Disguise }
import ./schedule {
  Condition, Orientation, Slot, has_a_call_per_pupil, has_a_shared_call_per_twin, is_shared,
  schedule,
}
import ./twins { twins_of_a_kind }

pub data Tally { right: Int, asked: Int } where 0 <= right <= asked
pub Tally is Json

pub fn Tally.percent(self) -> Int {
  claim 0 <= result <= 100
  claim if @asked > 0 { (result * @asked - 100 * @right).abs() * 2 <= @asked }

  if @asked == 0 { 0 } else { (200 * @right + @asked) / (2 * @asked) }
}

pub data Comparison { upright: Tally, inverted: Tally }
pub Comparison is Json

pub data Marks { features: Comparison, spacing: Comparison }
pub Marks is Json

pub fn Marks.tallies(self) -> List<Tally> {
  [@features.upright, @features.inverted, @spacing.upright, @spacing.inverted]
}

pub fn Marks.tally(self, orientation: Orientation, disguise: Disguise) -> Tally {
  comparison = if disguise == :features { @features } else { @spacing }
  if orientation == :upright { comparison.upright } else { comparison.inverted }
}

spec fn is_true_tally(
  tally: Tally,
  answers: [Answer],
  orientation: Orientation,
  disguise: Disguise,
) -> Bool {
  asked = answers.filter(
    answer => answer.call.orientation == orientation and answer.call.lineup.disguise == disguise
  )
  tally.asked == asked.size
    and tally.right
      == asked.count(answer => answer.call.lineup.members[answer.place] == answer.call.lineup.pupil)
}

pub fn mark(answers: [Answer]) -> Marks {
  claim every orientation: Orientation {
    every disguise: Disguise {
      is_true_tally(result.tally(orientation, disguise), answers, orientation, disguise)
    }
  }

  Marks { features: compare(answers, :features), spacing: compare(answers, :spacing) }
}

fn compare(answers: [Answer], disguise: Disguise) -> Comparison {
  Comparison {
    upright: count(answers, :upright, disguise),
    inverted: count(answers, :inverted, disguise),
  }
}

fn count(answers: [Answer], orientation: Orientation, disguise: Disguise) -> Tally {
  claim is_true_tally(result, answers, orientation, disguise)

  asked = answers.filter(answer => answer.call.condition() == Condition { orientation, disguise })
  Tally { right: asked.count(answer => answer.is_right()), asked: asked.size }
}

// So the four bars are out of the same number, and the marks are fit to be saved.
pub proof fn is_marked_out_of_its_size(lesson: Lesson) {
  require lesson.is_finished()
  claim every tally in mark(lesson.answers).tallies() { tally.asked == lesson.id.size.pupils }

  prove every orientation: Orientation {
    every disguise: Disguise {
      mark(lesson.answers).tally(orientation, disguise).asked == lesson.id.size.pupils
    }
  } by {
    asks_as_scheduled(lesson)
    has_a_call_per_pupil(Condition { orientation, disguise }, lesson.id)
  }
}

proof fn asks_as_scheduled(lesson: Lesson) {
  require lesson.is_finished()
  claim lesson.answers.map(answer => Slot {
    seat: answer.call.seat,
    condition: answer.call.condition(),
  }) == schedule(lesson.id)
}

// Twins make no bar harder than another.
pub proof fn shows_twins_equally_in_each_bar(lesson: Lesson, condition: Condition) {
  require lesson.is_finished()
  claim lesson.answers.count(
    answer => answer.call.condition() == condition and answer.call.shows_both_twins()
  ) == twins_of_a_kind(lesson.id)

  has_a_shared_call_per_twin(condition, lesson.id)
  prove every answer in lesson.answers {
    answer.call.shows_both_twins()
      == is_shared(lesson.id, Slot { seat: answer.call.seat, condition: answer.call.condition() })
  } by {
    shows_no_classmate_but_a_twin(lesson, answer, 0)
  }
}

// How often the wrong twin was picked, out of the calls that showed both.
pub data MixUps { upright: Int, inverted: Int, calls: Int }

pub fn count_mix_ups(answers: [Answer]) -> MixUps {
  claim result.calls == answers.count(answer => answer.call.shows_both_twins())
  claim result.upright == answers.count(answer => is_mix_up(answer, :upright))
  claim result.inverted == answers.count(answer => is_mix_up(answer, :inverted))

  mixed_up = answers.filter(answer => answer.twin_picked() is not none)
  MixUps {
    upright: mixed_up.count(answer => answer.call.orientation == :upright),
    inverted: mixed_up.count(answer => answer.call.orientation == :inverted),
    calls: answers.count(answer => answer.call.shows_both_twins()),
  }
}

spec fn is_mix_up(answer: Answer, orientation: Orientation) -> Bool {
  answer.call.orientation == orientation
    and answer.call.twin?.child == answer.call.lineup.members[answer.place]
}

pub type Finding = flawless | unharmed | spacing_suffered | features_suffered | both_suffered

spec fn Marks.misses(self, orientation: Orientation, disguise: Disguise) -> Int {
  @tally(orientation, disguise).asked - @tally(orientation, disguise).right
}

// `mark` is proved to give such marks for a finished lesson, and `Career.marks` always.
spec fn Marks.is_evenly_asked(self) -> Bool {
  every orientation: Orientation {
    every disguise: Disguise {
      @tally(orientation, disguise).asked == @features.upright.asked
    }
  }
}

// What each of the report's sentences means.
spec fn Marks.bears_out(self, finding: Finding) -> Bool {
  has_slip = any orientation: Orientation {
    any disguise: Disguise { @misses(orientation, disguise) > 0 }
  }

  more_on_features = @misses(:inverted, :features) - @misses(:upright, :features)
  more_on_spacing = @misses(:inverted, :spacing) - @misses(:upright, :spacing)
  match finding {
    :flawless => not has_slip
    :unharmed => has_slip and max(more_on_features, more_on_spacing) <= 0
    :spacing_suffered => more_on_spacing > max(more_on_features, 0)
    :features_suffered => more_on_features > max(more_on_spacing, 0)
    :both_suffered => more_on_features == more_on_spacing and more_on_spacing > 0
  }
}

// Says what being upside down did. Every tally has the same number of calls, so counts compare.
pub fn Marks.finding(self) -> Finding {
  // The marks bear out this finding, and no other.
  claim if @is_evenly_asked() {
    every finding: Finding { @bears_out(finding) == (result == finding) }
  }

  if @tallies().all(tally => tally.right == tally.asked) { return :flawless }

  features_lost = @features.upright.right - @features.inverted.right
  spacing_lost = @spacing.upright.right - @spacing.inverted.right
  if features_lost <= 0 and spacing_lost <= 0 { return :unharmed }
  if spacing_lost == features_lost { return :both_suffered }
  if spacing_lost > features_lost { :spacing_suffered } else { :features_suffered }
}

// The sentence never blames a kind of lineup whose bar rose, or says that all is well if one fell.
pub proof fn finding_agrees_with_chart(marks: Marks, disguise: Disguise) {
  require marks.is_evenly_asked()

  spec upright = marks.tally(:upright, disguise).percent()
  spec inverted = marks.tally(:inverted, disguise).percent()
  claim match (marks.finding(), disguise) {
    (:flawless | :unharmed, _) => inverted >= upright
    (:both_suffered, _) | (:features_suffered, :features) | (:spacing_suffered, :spacing) =>
      inverted <= upright
    else => true
  }
}
