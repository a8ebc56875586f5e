// The two cars' numbers.
import ./car { Car }
import ./design { Seat }
import ./dial { Dial }
import ./presets { Model }
import ./workbench

pub view CarEditor() {
  <CarFields seat={:a}/>
  <label class="compare">
    <input
      type="checkbox"
      role="switch"
      checked={workbench.current.is_comparing}
      on.change={workbench.change(it => it.is_comparing = checked)}
    />
    "Compare with a second car"
  </label>
  if workbench.current.is_comparing { <CarFields seat={:b}/> }
  <p class="hint">
    "Grip is shared: the harder a car is turning, the less it can brake or accelerate."
  </p>
}

view CarFields(seat: Seat) {
  live car = workbench.current.car(seat)
  live model: Model? = Model.all.first_where(it => it.car() == @car)

  fn set(next: Car) { workbench.change(it => it.set_car(seat, next)) }

  <section aria-label={seat.label}>
    <header>
      <h2><span class="dot seat-{seat.name}"></span>{seat.label}</h2>
      <select
        aria-label="Model of {seat.label}"
        value={@model}
        on.change={if value is some(chosen) { set(chosen.car()) }}
      >
        <option value="" disabled>"Custom"</option>
        for choice in Model.all { <option value={choice.name}>{choice.label}</option> }
      </select>
    </header>
    <Dial
      setting={:grip}
      of={seat.label}
      number={@car.grip}
      on.change={set(Car { ..@car, grip: value })}
    />
    <Dial
      setting={:brakes}
      of={seat.label}
      number={@car.brakes}
      on.change={set(Car { ..@car, brakes: value })}
    />
    if @car.brakes > @car.grip {
      <p class="hint warning">
        "The tires give out first, so braking is held to {(F64(@car.grip) / 100.0).to_fixed(2)} g."
      </p>
    }
    <Dial
      setting={:power}
      of={seat.label}
      number={@car.power}
      on.change={set(Car { ..@car, power: value })}
    />
    <Dial
      setting={:mass}
      of={seat.label}
      number={@car.mass}
      on.change={set(Car { ..@car, mass: value })}
    />
    <Dial
      setting={:top_speed}
      of={seat.label}
      number={@car.top_speed}
      on.change={set(Car { ..@car, top_speed: value })}
    />
  </section>
}
