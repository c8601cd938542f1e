import ../state/presses
import ../state/reading { Step }

// One step of the essay. Using any of its controls brings up its picture, even if the reader
// hasn't quite scrolled to it. The fingers and keys that only scroll are left out.
pub view Passage(step: Step, title: Str, chapter: Str = "", children: view()) {
  <section class="step" class.current={reading.step == step} id={step.id()} tabindex="-1">
    <div
      class="passage"
      on.pointerup={if not presses.is_ignored { reading.show(step) }}
      on.focusin={reading.show(step)}
      on.keydown.enter={reading.show(step)}
      on.keydown.space={reading.show(step)}
      on.input={reading.show(step)}
    >
      if chapter != "" { <p class="chapter">{chapter}</p> }
      <h2>{title}</h2>
      children()
    </div>
  </section>
}
