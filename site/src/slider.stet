// A slider under its name and its `reading`, which is its amount in words.
pub view Slider(label: Str, reading: Str, amount: Int, on.slide: Int, ...input) {
  <div class="control">
    <div class="heading" aria-hidden="true">{label} <b>{reading}</b></div>
    <input
      type="range"
      aria-label={label}
      aria-valuetext={reading}
      value={amount}
      on.input={on.slide(value)}
      ...
    />
  </div>
}
