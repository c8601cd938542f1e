// What the chart's rows of houses share with the guess's: the picture, and the arrow keys.
import widgets/list_keys
import ../rules/town

pub view House() {
  <svg class="house" viewBox="0 0 14 17" aria-hidden="true">
    <path d="M1 16.5V7l6-6 6 6v9.5z"/>
    <rect x="4.75" y="8" width="4.5" height="4.5"/>
  </svg>
}

// The place in the line of houses that this key goes to, if it's one that moves along a row.
pub fn place_after(key: KeyEvent, current: Size) -> Size? {
  // With Alt or Command, an arrow is the browser's Back or Forward.
  if key.alt or key.meta { return none }
  move = try list_keys.move_for(key.key, :row)
  key.prevent_default()
  list_keys.item_after(move, current, town.size, :stop, _ => true)
}
