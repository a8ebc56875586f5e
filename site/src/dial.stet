// A number that can be typed or slid.
import icons { Icon }
import ./editing
import ./settings { Setting }

// The number that was showing when an entry was refused. The complaint goes when that changes.
data Refusal { showing: Int? }

// `of` says whose number it is, for a screen reader. `on.change` only sends numbers that are in
// range, and `on.clear` is for a setting that can be none.
pub view Dial(setting: Setting, number: Int?, on.change: Int, on.clear, of: Str = "") {
  var is_sliding = false

  var refusal: Refusal? = none

  live name = if of.is_empty() { "{setting.label}" } else { "{setting.label} of {of}" }

  // No limit is looser than any, so the slider rests at its top.
  live position: Int = number else setting.usual

  fn enter(typed: F64?) {
    @refusal = none
    given = typed else return on.clear()
    if setting.read(given) is some(valid) {
      on.change(valid)
    } else {
      @refusal = Refusal { showing: number }
    }
  }

  // A whole drag is one step for Undo.
  fn slide(to: Int) {
    @refusal = none
    if @is_sliding { editing.amend(() => on.change(to)) } else { on.change(to) }
    @is_sliding = true
  }

  <div class="dial" class.unset={number is none}>
    <span aria-hidden="true">{setting.label}</span>
    <input
      type="range"
      aria-label="{@name}, slider"
      aria-valuetext={number.map(it => "{setting.shown(it)} {setting.unit}") else "none"}
      min={setting.low}
      max={setting.usual}
      value={@position}
      on.input={slide(value)}
      on.change={@is_sliding = false}
      on.pointerdown={@is_sliding = false}
      on.blur={@is_sliding = false}
    />
    <input
      type="number"
      aria-label={@name}
      min={setting.shown(setting.low)}
      max={setting.shown(setting.high)}
      step={setting.shown(1)}
      placeholder={if setting.can_be_none() { some("none") } else { none }}
      value={number.map(it => setting.shown(it))}
      on.change={enter(value)}
    />
    if setting.can_be_none() and number is not none {
      <button
        class="plain clear"
        aria-label="Clear {@name}"
        data-tip="Set to none"
        on.click={enter(none)}
      >
        <Icon name={icons.x}/>
      </button>
    }
    <small>{setting.unit}</small>
    if @refusal == Refusal { showing: number } { <p role="alert">{setting.range()}</p> }
  </div>
}
