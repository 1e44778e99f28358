// Chooses the mistakes that the report turns the right way up.
import ./child { Child }
import ./lesson { Answer }

pub const most_mistakes_shown = 3

pub type Difference = nose | mouth | eye_gap | eye_drop | mouth_drop

pub fn differences(a: Child, b: Child) -> List<Difference> {
  Difference.all.filter(difference => match difference {
    :nose => a.features.nose != b.features.nose
    :mouth => a.features.mouth != b.features.mouth
    :eye_gap => a.spacing.eye_gap != b.spacing.eye_gap
    :eye_drop => a.spacing.eye_drop != b.spacing.eye_drop
    :mouth_drop => a.spacing.mouth_drop != b.spacing.mouth_drop
  })
}

fn is_ceiling_mistake(answer: Answer) -> Bool {
  answer.call.orientation == :inverted and not answer.is_right()
}

// A mistake is worse the less the visitor was like the pupil. Of two that tie, it's worse to miss
// a lineup that you got right on the floor, since then only the ceiling fooled you.
fn badness(mistake: Answer, answers: [Answer]) -> Int {
  was_known = answers.any(other => {
    other.call.seat == mistake.call.seat
      and other.call.lineup.disguise == mistake.call.lineup.disguise
      and other.is_right()
  })

  2 * differences(mistake.picked(), mistake.call.lineup.pupil).size
    + (if was_known { 1 } else { 0 })
}

pub fn worst_mistakes(answers: [Answer]) -> List<Answer> {
  claim result.size == min(most_mistakes_shown, answers.count(is_ceiling_mistake))

  // Nobody is blamed for an answer that they didn't give, or for one that was right.
  claim every shown in result {
    answers.has(shown)
      and shown.call.orientation == :inverted
      and shown.picked() != shown.call.lineup.pupil
  }

  var mistakes = answers.filter(is_ceiling_mistake)
  mistakes.sort_by(mistake => -badness(mistake, answers))
  mistakes.truncate(min(most_mistakes_shown, mistakes.size))
  mistakes
}
