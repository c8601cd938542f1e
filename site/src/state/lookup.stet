// The household that the reader has looked up, by a tap or a click in the rows of houses.
import ./fingers
import ./reading

// Its place in the line.
pub var place: Int? = none

// It shows until the next tap. A finger that scrolls is canceled, and so never comes up.
pub action show(next: Int) {
  restart if running

  @place = next
  loop {
    await Window.wait_for_press_outside("#house-tip")
    await Window.wait_for(["pointerup"])
    if not fingers.is_ignored { break }
  }

  close()
}

pub fn close() { @place = none }

task close_with_the_passage {
  restart on reading.step

  close()
}
