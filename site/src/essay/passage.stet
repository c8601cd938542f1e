import ../state/reading { Step }

// One step of the essay. Using any of its controls brings up its picture, even if the reader
// hasn't quite scrolled to it.
pub view Passage(step: Step, title: Str, chapter: Str = "", children: view()) {
  <section class="step" class.current={reading.step == step} id={step.id()}>
    <div
      class="passage"
      on.pointerdown={reading.show(step)}
      on.focusin={reading.show(step)}
      on.keydown={reading.show(step)}
      on.input={reading.show(step)}
    >
      if chapter != "" { <p class="chapter">{chapter}</p> }
      <h2>{title}</h2>
      children()
    </div>
  </section>
}
