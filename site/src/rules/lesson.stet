// One class, from the first introduction to the report. A lesson only ever moves forward.
import ./bookmark { Bookmark, Progress }
import ./child { Child }
import ./lineup { Disguise, Lineup, Place }
import ./roster { ClassId, Pupil, Twin, are_classmates, enroll, twin_of }
import ./schedule { Condition, Orientation, is_called_once_in_each_condition, schedule }
import ./twins { neighbor, pair_kind }

// `index` is a position in the class's `introductions`.
pub type Stage = meeting(index: Int) | levitating | calling | answered | reporting

pub data Call { seat: Int, name: Text, twin: Twin?, orientation: Orientation, lineup: Lineup }

pub fn Call.condition(self) -> Condition {
  Condition { orientation: @orientation, disguise: @lineup.disguise }
}

pub fn Call.shows_both_twins(self) -> Bool {
  @twin is some(twin) and @lineup.members.has(twin.child)
}

pub data Answer { call: Call, place: Place }

pub fn Answer.picked(self) -> Child { @call.lineup.members[@place] }

pub fn Answer.is_right(self) -> Bool { @picked() == @call.lineup.pupil }

// The name of the pupil's twin, if that's who was picked.
pub fn Answer.twin_picked(self) -> Text? {
  twin = try @call.twin
  if @picked() == twin.child { twin.name } else { none }
}

// The call is the one that the schedule has for this turn, and its lineup is built round the very
// child who was introduced by that name, with that child's own visitors.
spec fn is_faithful(call: Call, turn: Int, id: ClassId, pupils: [Pupil]) -> Bool {
  0 <= turn < id.size.calls()
    and call.seat == schedule(id)[turn].seat
    and call.condition() == schedule(id)[turn].condition
    and pupils.size == id.size.pupils
    and 0 <= call.seat < pupils.size
    and call.name == pupils[call.seat].name
    and call.twin == twin_of(id, pupils, call.seat)
    and call.lineup.pupil == pupils[call.seat].child
    and is_permutation(call.lineup.members, pupils[call.seat].lineup(call.lineup.disguise).members)
}

pub type Lesson {
  pub readonly id: ClassId,
  pub readonly pupils: List<Pupil>,
  pub readonly stage: Stage,
  pub readonly answers: List<Answer>,
}
  claim @pupils.size == @id.size.pupils
  // A name that's called can mean only one child.
  claim @pupils.all_distinct(pupil => pupil.name)
  claim every turn, answer in @answers { is_faithful(answer.call, turn, @id, @pupils) }
  // The pupils and the calls depend on the class alone, so a bookmark can leave them out.
  claim @pupils == enroll(@id)
  claim every turn, answer in @answers { answer.call == call_at(turn, @id, @pupils) }
  claim match @stage {
    :meeting(index) => 0 <= index < @pupils.size and @answers.is_empty()
    :levitating => @answers.is_empty()
    :calling => @answers.size < @id.size.calls()
    :answered => 1 <= @answers.size <= @id.size.calls()
    :reporting => @answers.size == @id.size.calls()
  }

pub fn Lesson.new(id: ClassId) -> Lesson {
  claim result.id == id and result.stage == :meeting(0)

  Lesson { id, pupils: enroll(id), stage: :meeting(0), answers: [] }
}

// How far off the report is. It takes a step to leave each introduction, one to leave the
// levitation, and two for each call: to answer it, and to move on.
spec fn Lesson.steps_left(self) -> Int {
  unanswered = @id.size.calls() - @answers.size
  match @stage {
    :meeting(index) => @pupils.size - index + 1 + 2 * unanswered
    :levitating | :answered => 1 + 2 * unanswered
    :calling | :reporting => 2 * unanswered
  }
}

pub proof fn ends_in_the_report(lesson: Lesson) {
  claim lesson.steps_left() >= 0
  claim (lesson.steps_left() == 0) == (lesson.stage == :reporting)
}

// A class is finished by its last answer, even while that verdict is showing.
pub fn Lesson.is_finished(self) -> Bool { @answers.size == @id.size.calls() }

// The call that's being asked, or has just been answered, counting from 0.
pub fn Lesson.turn(self) -> Int {
  if @stage is :answered | :reporting { @answers.size - 1 } else { @answers.size }
}

pub fn Lesson.call(self) -> Call {
  claim is_faithful(result, @turn(), @id, @pupils)

  call_at(@turn(), @id, @pupils)
}

// The children take new places at each call, which depend only on the class and the turn.
fn call_at(turn: Int, id: ClassId, pupils: [Pupil]) -> Call {
  require 0 <= turn < id.size.calls() and pupils.size == id.size.pupils
  claim is_faithful(result, turn, id, pupils)

  slot = schedule(id)[turn]
  pupil = pupils[slot.seat]
  var rng = id.rng_for(:call(turn))
  Call {
    seat: slot.seat,
    name: pupil.name,
    twin: twin_of(id, pupils, slot.seat),
    orientation: slot.condition.orientation,
    lineup: pupil.lineup(slot.condition.disguise).shuffled(edit rng),
  }
}

pub proof fn has_same_visitors_either_way_up(lesson: Lesson, one: Answer, other: Answer) {
  require lesson.answers.has(one) and lesson.answers.has(other)
  require one.call.seat == other.call.seat
  require one.call.lineup.disguise == other.call.lineup.disguise
  claim is_permutation(one.call.lineup.members, other.call.lineup.members)
}

// Who else in the class a pupil's lineup of this kind has.
proof fn has_only_a_twin(lesson: Lesson, seat: Int, other: Int, disguise: Disguise) {
  require 0 <= seat < lesson.pupils.size and 0 <= other < lesson.pupils.size and seat != other

  spec members = lesson.pupils[seat].lineup(disguise).members
  spec is_pair = other == neighbor(seat) and pair_kind(lesson.id, seat) == disguise
  claim lesson.pupils[seat].child != lesson.pupils[other].child
  claim members.count(member => member == lesson.pupils[other].child) == Int(is_pair)
  claim if is_pair { members == lesson.pupils[other].lineup(disguise).members }

  prove are_classmates(lesson.id, lesson.pupils, max(seat, other), min(seat, other))
  prove are_classmates(lesson.id, lesson.pupils, seat, other)
  if other == neighbor(seat) and pair_kind(lesson.id, seat) is some(kind) {
    prove lesson.pupils[seat].lineup(kind).members.has(lesson.pupils[other].child)
  }
}

// A pair's own lineup has each twin exactly once, as introduced. No other lineup has a classmate.
pub proof fn shows_no_classmate_but_a_twin(lesson: Lesson, answer: Answer, seat: Int) {
  require lesson.answers.has(answer) and 0 <= seat < lesson.pupils.size

  spec call = answer.call
  spec is_shared = pair_kind(lesson.id, call.seat) == call.lineup.disguise
  claim call.lineup.members.count(member => member == lesson.pupils[seat].child)
    == Int(seat == call.seat or (is_shared and seat == neighbor(call.seat)))
  claim call.shows_both_twins() == is_shared

  prove 0 <= call.seat < lesson.pupils.size
    and is_permutation(
      call.lineup.members,
      lesson.pupils[call.seat].lineup(call.lineup.disguise).members,
    )
  prove call.twin == twin_of(lesson.id, lesson.pupils, call.seat)
    and call.lineup.pupil == lesson.pupils[call.seat].child
  if seat != call.seat {
    has_only_a_twin(lesson, call.seat, seat, call.lineup.disguise)
  }

  has_only_a_twin(lesson, call.seat, neighbor(call.seat), call.lineup.disguise)
  spec beside = lesson.pupils[neighbor(call.seat)].child
  prove call.lineup.members.count(member => member == beside) == Int(is_shared)
  prove call.lineup.members.has(beside) == is_shared
}

// Only the name settles which twin is wanted. Whoever else is called to a lineup that has a pupil
// in it, it's the same four children, and the right answer is another child, with another name.
pub proof fn shows_the_same_four_for_either_twin(lesson: Lesson, one: Answer, other: Answer) {
  require lesson.answers.has(one) and lesson.answers.has(other)
  require one.call.seat != other.call.seat and one.call.lineup.members.has(other.call.lineup.pupil)
  require one.call.lineup.disguise == other.call.lineup.disguise
  claim is_permutation(one.call.lineup.members, other.call.lineup.members)
  claim one.call.lineup.pupil != other.call.lineup.pupil and one.call.name != other.call.name

  shows_no_classmate_but_a_twin(lesson, one, other.call.seat)
  has_only_a_twin(lesson, one.call.seat, other.call.seat, one.call.lineup.disguise)
}

// A mix-up is a miss, at a call that showed both twins, and it's named for the child who was
// picked.
pub proof fn names_who_was_picked(lesson: Lesson, answer: Answer) {
  require lesson.answers.has(answer)
  claim if answer.twin_picked() is some(name) {
    not answer.is_right()
      and answer.call.shows_both_twins()
      and any pupil in lesson.pupils { pupil.name == name and pupil.child == answer.picked() }
  } else {
    answer.is_right() or every pupil in lesson.pupils { pupil.child != answer.picked() }
  }

  has_only_a_twin(lesson, answer.call.seat, neighbor(answer.call.seat), answer.call.lineup.disguise)
}

pub proof fn never_repeats_a_call(lesson: Lesson) {
  claim every turn, answer in lesson.answers {
    every other_turn, other in lesson.answers {
      turn == other_turn
        or answer.call.seat != other.call.seat
        or answer.call.condition() != other.call.condition()
    }
  }

  is_called_once_in_each_condition(lesson.id, schedule(lesson.id)[0])
}

// The answer that has just been given, until the lesson moves on.
pub fn Lesson.fresh_answer(self) -> Answer? {
  claim (result is not none) == (@stage == :answered)

  // It's the answer to the call that's still on the screen.
  claim if result is some(answer) {
    @answers.has(answer)
      and answer.call.name == @call().name
      and answer.call.condition() == @call().condition()
  }

  if @stage == :answered { @answers.last() } else { none }
}

// Answers the call. It does nothing unless a call is waiting, so an answer can't be taken back.
pub fn Lesson.point_at(edit self, place: Place) {
  claim @id == old @id and @pupils == old @pupils
  claim if old @stage == :calling { @steps_left() == old @steps_left() - 1 }
  claim if old @stage == :calling {
    @stage == :answered and @answers == old @answers + [Answer { call: old @call(), place }]
  } else {
    identical(self, old self)
  }

  if @stage != :calling { return }
  @answers.push(Answer { call: @call(), place })
  @stage = :answered
}

// Goes on to whatever is next. A call can't be skipped.
pub fn Lesson.move_on(edit self) {
  claim @id == old @id and @pupils == old @pupils and @answers == old @answers

  // A lesson never sticks or goes back. It only waits for an answer, or because it's over.
  claim if old @stage is :calling | :reporting {
    identical(self, old self)
  } else {
    @steps_left() == old @steps_left() - 1
  }

  // There's one look at each pupil: none is left out, and none comes back.
  claim if @stage is :meeting(index) { old @stage == :meeting(index - 1) }
  claim (@stage == :levitating) == (old @stage == :meeting(@pupils.size - 1))
  claim if old @stage is :meeting(_) { @stage is :meeting(_) | :levitating }

  // After that comes the next call, or the report if there's none left.
  claim if old @stage is :levitating | :answered {
    @stage == if @answers.size == @id.size.calls() { :reporting } else { :calling }
  }

  @stage = match @stage {
    :meeting(index) if index + 1 < @pupils.size => :meeting(index + 1)
    :meeting(_) => :levitating
    :levitating | :calling => :calling
    :answered if @answers.size < @id.size.calls() => :calling
    :answered | :reporting => :reporting
  }
}

pub fn Lesson.bookmark(self) -> Bookmark {
  claim result.is_finished() == @is_finished()

  progress: Progress = match @stage {
    :meeting(index) => :meeting(index)
    :levitating => :levitating
    :calling | :answered | :reporting => :calling(@answers.map(answer => answer.place))
  }

  Bookmark { id: @id, progress }
}

// A verdict isn't shown again, so this goes on to the next call or the report.
pub fn Lesson.resume(bookmark: Bookmark) -> Lesson {
  claim result.bookmark() == bookmark and result.stage != :answered

  id = bookmark.id
  pupils = enroll(id)
  match bookmark.progress {
    :meeting(index) => Lesson { id, pupils, stage: :meeting(index), answers: [] }
    :levitating => Lesson { id, pupils, stage: :levitating, answers: [] }
    :calling(places) => Lesson {
      id,
      pupils,
      stage: if bookmark.is_finished() { :reporting } else { :calling },
      answers: List.filled_by(places.size, turn => Answer {
        call: call_at(turn, id, pupils),
        place: places[turn],
      }),
    }
  }
}

// A break changes nothing, except that a verdict which was showing is over.
pub proof fn resumes_where_it_stopped(lesson: Lesson) {
  spec resumed = Lesson.resume(lesson.bookmark())
  claim resumed.id == lesson.id and resumed.pupils == lesson.pupils
  claim resumed.answers == lesson.answers
  claim if lesson.stage == :answered {
    resumed.steps_left() == lesson.steps_left() - 1
  } else {
    resumed.stage == lesson.stage
  }
}

// A tab that catches up goes back to nobody, and changes no answer.
pub proof fn catching_up_undoes_nothing(lesson: Lesson, later: Bookmark) {
  require later.follows(lesson.bookmark())

  spec resumed = Lesson.resume(later)
  claim resumed.pupils == lesson.pupils and resumed.steps_left() <= lesson.steps_left()
  claim every turn, answer in lesson.answers { resumed.answers.get(turn) == answer }
}

// And it can catch up with any lesson that has only played on from its own.
pub proof fn playing_on_follows(lesson: Lesson, later: Lesson) {
  require later.id == lesson.id and later.steps_left() <= lesson.steps_left()
  require every turn, answer in lesson.answers { later.answers.get(turn) == answer }
  claim later.bookmark().follows(lesson.bookmark())
}
