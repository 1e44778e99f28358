// The surfaces that the screens write on.

pub view Blackboard(children: view(), ...section) {
  <section class="blackboard dark" ...>children()</section>
}

pub view Paper(children: view(), ...section) {<section class="paper" ...>children()</section>}

// Says what's going on, beside the controls for it.
pub view Prompt(heading: Str, advice: Str, children: view()) {
  <div class="prompt">
    <div role="status">
      <h2>{heading}</h2>
      <p>{advice}</p>
    </div>
    children()
  </div>
}
