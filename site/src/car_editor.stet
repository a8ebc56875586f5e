// The two cars' numbers.
import ./car { Car }
import ./design { Seat }
import ./dial { Dial }
import ./editing
import ./presets { Model }
import ./units
import ./workbench

pub view CarEditor() {
  <CarFields seat={:a}/>
  <label class="compare">
    <input
      type="checkbox"
      role="switch"
      checked={workbench.current.is_comparing}
      on.change={editing.change(it => it.is_comparing = checked)}
    />
    "Compare with a second car"
  </label>
  if workbench.current.is_comparing { <CarFields seat={:b}/> }
  <p class="hint">
    "Grip is shared: the harder a car is turning, the less it can brake or accelerate. Downforce is given at 200 km/h."
  </p>
}

view CarFields(seat: Seat) {
  live car = workbench.current.car(seat)
  live model: Model? = presets.model_of(@car)
  live top_grip = @car.grip_at(units.squared(@car.top_speed)).to_fixed(2)

  fn set(next: Car) { editing.change(it => it.set_car(seat, next)) }

  <section aria-label={seat.label}>
    <header>
      <h2><span class="dot seat-{seat.name}"></span>{seat.label}</h2>
      <select
        aria-label="Model of {seat.label}"
        value={@model}
        on.change={if value is some(chosen) { set(chosen.car()) }}
      >
        <option value="" disabled>{presets.custom}</option>
        for choice in Model.all { <option value={choice.name}>{choice.label}</option> }
      </select>
    </header>
    <Dial
      setting={:grip}
      of={seat.label}
      number={@car.grip}
      on.change={set(Car { ..@car, grip: value })}
    />
    <Dial
      setting={:downforce}
      of={seat.label}
      number={@car.downforce}
      on.change={set(Car { ..@car, downforce: value })}
    />
    if @car.downforce > 0 {
      <p class="hint">"Grip rises to {@top_grip} g at top speed."</p>
    }
    <Dial
      setting={:brakes}
      of={seat.label}
      number={@car.brakes}
      on.change={set(Car { ..@car, brakes: value })}
    />
    if @car.brakes > @car.grip {
      <p class="hint warning">
        if @car.catch_up_speed() is some(speed) {
          "Below {speed} km/h the tires give out first."
        } else {
          "The tires give out first, so braking is held to {@top_grip} g."
        }
      </p>
    }
    <Dial
      setting={:power}
      of={seat.label}
      number={@car.power}
      on.change={set(Car { ..@car, power: value })}
    />
    <Dial
      setting={:mass}
      of={seat.label}
      number={@car.mass}
      on.change={set(Car { ..@car, mass: value })}
    />
    <Dial
      setting={:top_speed}
      of={seat.label}
      number={@car.top_speed}
      on.change={set(Car { ..@car, top_speed: value })}
    />
  </section>
}
