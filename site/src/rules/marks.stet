// The figures in the closing report.
import json { Json }
import ./lesson { Answer }
import ./lineup { Disguise }
import ./schedule { Condition, Orientation }

pub data Tally { right: Int, asked: Int } where 0 <= right <= asked
pub Tally is Json

pub fn Tally.percent(self) -> Int {
  claim 0 <= result <= 100
  claim if @asked > 0 { (result * @asked - 100 * @right).abs() * 2 <= @asked }

  if @asked == 0 { 0 } else { (200 * @right + @asked) / (2 * @asked) }
}

pub data Comparison { upright: Tally, inverted: Tally }
pub Comparison is Json

pub data Marks { features: Comparison, spacing: Comparison }
pub Marks is Json

pub fn Marks.tallies(self) -> List<Tally> {
  [@features.upright, @features.inverted, @spacing.upright, @spacing.inverted]
}

pub fn Marks.tally(self, orientation: Orientation, disguise: Disguise) -> Tally {
  comparison = if disguise == :features { @features } else { @spacing }
  if orientation == :upright { comparison.upright } else { comparison.inverted }
}

spec fn is_true_tally(
  tally: Tally,
  answers: [Answer],
  orientation: Orientation,
  disguise: Disguise,
) -> Bool {
  asked = answers.filter(
    answer => answer.call.orientation == orientation and answer.call.lineup.disguise == disguise
  )
  tally.asked == asked.size
    and tally.right
      == asked.count(answer => answer.call.lineup.members[answer.place] == answer.call.lineup.pupil)
}

pub fn mark(answers: [Answer]) -> Marks {
  claim every orientation: Orientation {
    every disguise: Disguise {
      is_true_tally(result.tally(orientation, disguise), answers, orientation, disguise)
    }
  }

  Marks { features: compare(answers, :features), spacing: compare(answers, :spacing) }
}

fn compare(answers: [Answer], disguise: Disguise) -> Comparison {
  Comparison {
    upright: count(answers, :upright, disguise),
    inverted: count(answers, :inverted, disguise),
  }
}

fn count(answers: [Answer], orientation: Orientation, disguise: Disguise) -> Tally {
  claim is_true_tally(result, answers, orientation, disguise)

  asked = answers.filter(answer => answer.call.condition() == Condition { orientation, disguise })
  Tally { right: asked.count(answer => answer.is_right()), asked: asked.size }
}

pub type Finding = flawless | unharmed | spacing_suffered | features_suffered | both_suffered

// Says what being upside down did. Every tally has the same number of calls, so counts compare.
pub fn Marks.finding(self) -> Finding {
  if @tallies().all(tally => tally.right == tally.asked) { return :flawless }

  features_lost = @features.upright.right - @features.inverted.right
  spacing_lost = @spacing.upright.right - @spacing.inverted.right
  if features_lost <= 0 and spacing_lost <= 0 { return :unharmed }
  if spacing_lost == features_lost { return :both_suffered }
  if spacing_lost > features_lost { :spacing_suffered } else { :features_suffered }
}
