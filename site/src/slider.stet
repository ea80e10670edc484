// A slider under its name and its `reading`, which is its amount in words. A phone has no room for
// the `unit`.
pub view Slider(label: Str, reading: Str, amount: Int, unit: Str = "", on.slide: Int, ...input) {
  <div class="control">
    <div class="heading" aria-hidden="true">
      {label} <b>{reading} <span class="wide-only">" {unit}"</span></b>
    </div>
    <input
      type="range"
      aria-label={label}
      aria-valuetext="{reading} {unit}"
      value={amount}
      on.input={on.slide(value)}
      ...
    />
  </div>
}
