// The surfaces that the screens write on.

pub view Blackboard(children: view(), ...section) {
  <section class="blackboard dark" ...>children()</section>
}

pub view Paper(children: view(), ...section) {<section class="paper" ...>children()</section>}

// Says what's going on, beside the controls for it. A prompt that has a `tip` makes do with less
// room on a short screen, by leaving that out.
pub view Prompt(heading: Str, advice: Str, tip: Str? = none, children: view()) {
  <div class="prompt" class.abridged={tip is not none}>
    <div role="status">
      <h2>{heading}</h2>
      <p>
        {advice}
        if tip is some(words) { <span class="tip">" {words}"</span> }
      </p>
    </div>
    children()
  </div>
}
