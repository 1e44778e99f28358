// The surfaces that the screens write on.

pub view Blackboard(children: view(), ...section) {
  <section class="blackboard dark" ...>children()</section>
}

pub view Paper(children: view(), ...section) {<section class="paper" ...>children()</section>}

// Says what's going on, beside the controls for it. A `tip` is the end of the advice, which
// classroom.css may leave out to make room.
pub view Prompt(heading: Str, advice: Str, tip: Str? = none, children: view()) {
  <div class="prompt">
    <div role="status">
      <h2>{heading}</h2>
      <p>
        {advice}
        if tip is some(words) { <span class="tip">" {words}"</span> }
      </p>
    </div>
    children()
  </div>
}
