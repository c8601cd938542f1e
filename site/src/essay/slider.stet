// A labeled slider, with its setting spelled out beside the label.
pub view Slider(
  label: Str,
  shown: Str,
  setting: Int,
  low: Int,
  high: Int,
  notch: Int = 1,
  on.slide: Int,
) {
  <label class="slider">
    <span>{label}</span>
    <b>{shown}</b>
    <input
      type="range"
      aria-label={label}
      aria-valuetext={shown}
      min={low}
      max={high}
      step={notch}
      value={setting}
      on.input={on.slide(value)}
    />
  </label>
}
