// A number that can be typed or slid.
import ./settings { Setting }
import ./workbench

// `of` says whose number it is, for a screen reader. `on.change` only sends numbers that are in
// range.
pub view Dial(setting: Setting, number: Int, on.change: Int, of: Str = "") {
  var is_sliding = false

  // The number that was showing when an entry was refused. The complaint goes when that changes.
  var refused_at: Int? = none

  live name = if of.is_empty() { "{setting.label}" } else { "{setting.label} of {of}" }

  fn enter(typed: F64) {
    @refused_at = none
    if setting.read(typed) is some(valid) { on.change(valid) } else { @refused_at = number }
  }

  // A whole drag is one step for Undo.
  fn slide(to: Int) {
    @refused_at = none
    if @is_sliding { workbench.amend(() => on.change(to)) } else { on.change(to) }
    @is_sliding = true
  }

  <div class="dial">
    <span aria-hidden="true">{setting.label}</span>
    <input
      type="range"
      aria-label="{@name}, slider"
      aria-valuetext="{setting.shown(number)} {setting.unit}"
      min={setting.low}
      max={setting.usual}
      value={number}
      on.input={slide(value)}
      on.change={@is_sliding = false}
      on.pointerdown={@is_sliding = false}
      on.blur={@is_sliding = false}
    />
    <input
      type="number"
      aria-label={@name}
      min={setting.shown(setting.low)}
      max={setting.shown(setting.high)}
      step={setting.shown(1)}
      value={setting.shown(number)}
      on.change={enter(value)}
    />
    <small>{setting.unit}</small>
    if @refused_at == number { <p role="alert">{setting.range()}</p> }
  </div>
}
