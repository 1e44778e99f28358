// Chooses the mistakes that the report turns the right way up.
import ./child { Child, Features, Spacing }
import ./lesson { Answer, Lesson, never_repeats_a_call }

pub const most_mistakes_shown = 3

pub type Difference = nose | mouth | eye_gap | eye_drop | mouth_drop

// The visitor, with just these parts made like the pupil's.
spec fn corrected(visitor: Child, pupil: Child, parts: [Difference]) -> Child {
  Child {
    ..visitor,
    features: Features {
      ..visitor.features,
      nose: (if parts.has(:nose) { pupil } else { visitor }).features.nose,
      mouth: (if parts.has(:mouth) { pupil } else { visitor }).features.mouth,
    },
    spacing: Spacing {
      eye_gap: (if parts.has(:eye_gap) { pupil } else { visitor }).spacing.eye_gap,
      eye_drop: (if parts.has(:eye_drop) { pupil } else { visitor }).spacing.eye_drop,
      mouth_drop: (if parts.has(:mouth_drop) { pupil } else { visitor }).spacing.mouth_drop,
    },
  }
}

pub fn differences(a: Child, b: Child) -> List<Difference> {
  // A part is listed once if it differs, and otherwise not at all.
  claim every part: Difference { result.has(part) == (corrected(a, b, [part]) != a) }
  claim result.all_distinct(part => part)

  Difference.all.filter(difference => match difference {
    :nose => a.features.nose != b.features.nose
    :mouth => a.features.mouth != b.features.mouth
    :eye_gap => a.spacing.eye_gap != b.spacing.eye_gap
    :eye_drop => a.spacing.eye_drop != b.spacing.eye_drop
    :mouth_drop => a.spacing.mouth_drop != b.spacing.mouth_drop
  })
}

// Put right what the report explains, and the child who was picked is the pupil in every way.
pub proof fn explains_all_that_differs(answer: Answer) {
  spec pupil = answer.call.lineup.pupil
  claim corrected(answer.picked(), pupil, differences(answer.picked(), pupil)) == pupil
  claim differences(answer.picked(), pupil).is_empty() == answer.is_right()
}

fn is_ceiling_mistake(answer: Answer) -> Bool {
  answer.call.orientation == :inverted and not answer.is_right()
}

// A mistake is worse the less the visitor was like the pupil. Of two that tie, it's worse to miss
// a lineup that you got right on the floor, since then only the ceiling fooled you.
fn badness(mistake: Answer, answers: [Answer]) -> Int {
  was_known = answers.any(other => {
    other.call.seat == mistake.call.seat
      and other.call.lineup.disguise == mistake.call.lineup.disguise
      and other.is_right()
  })

  2 * differences(mistake.picked(), mistake.call.lineup.pupil).size
    + (if was_known { 1 } else { 0 })
}

spec fn was_fooled_upside_down(answer: Answer) -> Bool {
  answer.call.orientation == :inverted
    and answer.call.lineup.members[answer.place] != answer.call.lineup.pupil
}

spec fn was_right_on_floor(mistake: Answer, answers: [Answer]) -> Bool {
  any other in answers {
    other.call.seat == mistake.call.seat
      and other.call.lineup.disguise == mistake.call.lineup.disguise
      and other.call.orientation == :upright
      and other.call.lineup.members[other.place] == other.call.lineup.pupil
  }
}

// No mistake is worse than itself.
spec fn is_worse(one: Answer, other: Answer, answers: [Answer]) -> Bool {
  parts = differences(one.picked(), one.call.lineup.pupil).size
  others_parts = differences(other.picked(), other.call.lineup.pupil).size
  if parts != others_parts {
    parts > others_parts
  } else if was_right_on_floor(one, answers) != was_right_on_floor(other, answers) {
    was_right_on_floor(one, answers)
  } else {
    one != other and appears_before(answers, one, other)
  }
}

spec fn is_worst_first(mistakes: [Answer], answers: [Answer]) -> Bool {
  every later in 0..mistakes.size {
    every earlier in 0..later { is_worse(mistakes[earlier], mistakes[later], answers) }
  }
}

pub fn worst_mistakes(lesson: Lesson) -> List<Answer> {
  claim result.size == min(3, lesson.answers.count(was_fooled_upside_down))

  // Nobody is blamed for an answer that they didn't give, or for one that was right.
  claim every shown in result { lesson.answers.has(shown) and was_fooled_upside_down(shown) }

  // The worst comes first, and none is shown twice.
  claim is_worst_first(result, lesson.answers)
  claim result.all_distinct(shown => shown)

  // Any that's left out is milder than all that are shown.
  claim every answer in lesson.answers {
    if was_fooled_upside_down(answer) and not result.has(answer) {
      every shown in result { is_worse(shown, answer, lesson.answers) }
    }
  }

  var mistakes = rank_mistakes(lesson)
  mistakes.truncate(min(most_mistakes_shown, mistakes.size))
  mistakes
}

fn rank_mistakes(lesson: Lesson) -> List<Answer> {
  claim is_permutation(result, lesson.answers.filter(was_fooled_upside_down))
  claim is_worst_first(result, lesson.answers)

  proof never_repeats_a_call(lesson)
  var mistakes = lesson.answers.filter(is_ceiling_mistake)
  mistakes.sort_by(mistake => -badness(mistake, lesson.answers))
  mistakes
}
