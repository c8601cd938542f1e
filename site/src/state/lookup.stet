// The household that the reader has looked up, by a tap or a click in the rows of houses.
import ./presses
import ./reading

// Its place in the line.
pub var place: Int? = none

// It shows until the next tap.
pub action show(next: Int) {
  restart if running

  @place = next
  await presses.wait_for_one_outside("#house-tip")
  close()
}

pub fn close() { @place = none }

task close_with_the_passage {
  restart on reading.step

  close()
}
