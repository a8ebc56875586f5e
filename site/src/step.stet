// A step is up to a meter of road, with what one car can do on it.
import ./car { Car }
import ./friction { Bend, Limit, million }
import ./physics { Share }
import ./track { Millimeters, Shape }
import ./units { CentiG, Squared, gravity, max_squared }

pub type StepLength = Int where 400 <= it <= 1000

// A change of squared speed over one step.
pub type Change = Int where 0 <= it <= 110_000

// `length` is in millimeters. `tires` and `brakes` are what each could change the speed by, if the
// car weren't turning.
pub data Step { piece: Size, length: StepLength, bend: Bend?, tires: Change, brakes: Change }
  where tires >= 3000 and brakes > 0

// This is v² − u² = 2as, rounded down.
fn change(acceleration: CentiG, length: StepLength) -> Change {
  2 * acceleration * gravity * length / 10_000_000
}

pub fn bend_of(shape: Shape, car: Car) -> Bend? {
  claim match shape {
    :corner(corner) => result is some(bend) and bend.corner == corner and bend.grip == car.grip
    :straight(_) => result is none
  }

  :corner(corner) = shape else return none
  Bend(corner, car.grip)
}

pub fn Step.new(piece: Size, length: StepLength, bend: Bend?, car: Car) -> Step {
  Step { piece, length, bend, tires: change(car.grip, length), brakes: change(car.brakes, length) }
}

spec fn Step.is_for(self, car: Car) -> Bool {
  self == Step(@piece, @length, @bend, car) and (@bend?.grip else car.grip) == car.grip
}

// Cuts a length into steps that are as near to equal as millimeters allow.
fn step_lengths(length: Millimeters) -> List<StepLength> {
  claim result.sum() == length and result.size <= 5000

  count = length.ceil_div(1000)
  (short, spare) = (length / count, length % count)
  var lengths = List<StepLength>()
  for i in 0..count {
    invariant lengths.sum() == i * short + min(i, spare)

    lengths.push(if i < spare { short + 1 } else { short })
  }

  lengths
}

spec fn length_on(steps: [Step], piece: Int) -> Int {
  steps.sum(step => if step.piece == piece { step.length } else { 0 })
}

pub spec fn are_in_order(steps: [Step]) -> Bool {
  every i in 0..steps.size {
    every earlier in 0..i { steps[earlier].piece <= steps[i].piece }
  }
}

// Whether each step has its own piece's bend, and the steps cover every piece, in order.
pub spec fn is_cut(shapes: [Shape], car: Car, steps: [Step]) -> Bool {
  are_for_the_car = every step in steps {
    step.piece < shapes.size
      and step == Step(step.piece, step.length, bend_of(shapes[step.piece], car), car)
  }

  are_for_the_car
    and (every piece in 0..shapes.size { length_on(steps, piece) == shapes[piece].length() })
    and are_in_order(steps)
}

pub fn cut(shapes: [Shape], car: Car) -> List<Step> {
  claim is_cut(shapes, car, result)
  claim result.size <= 5000 * shapes.size

  var steps = List<Step>()
  for piece, shape in shapes {
    invariant every other in 0..shapes.size {
      length_on(steps, other) == if other < piece { shapes[other].length() } else { 0 }
    }

    bend = bend_of(shape, car)
    lengths = step_lengths(shape.length())
    spec before = steps
    for i, length in lengths {
      invariant every other in 0..shapes.size {
        length_on(steps, other)
          == length_on(before, other) + if other == piece { lengths[..i].sum() } else { 0 }
      }

      steps.push(Step(piece, length, bend, car))
    }
  }

  steps
}

// The position of a piece's first step. For the piece after the last, it's the number of steps.
pub fn start_of(steps: [Step], piece: Size) -> Size {
  claim result <= steps.size
  claim if are_in_order(steps) {
    every i in 0..steps.size { (i < result) == (steps[i].piece < piece) }
  }

  steps.partition_point(it => it.piece < piece)
}

pub fn Step.meters(self) -> F64 { F64(@length) / 1000.0 }

pub fn Step.limit(self) -> Limit? { @bend?.limit }

// The highest speed that's allowed anywhere on the step.
pub fn Step.cap(self) -> Squared { min(@limit() else max_squared, max_squared) }

// How much the tires can change the speed by, if the faster end of the step has this speed.
pub fn Step.traction(self, speed: Squared) -> Change {
  bend = @bend else return @tires
  @tires * bend.spare(speed) / million
}

// How much the car can slow down by, if it starts the step at this speed.
pub fn Step.braking(self, speed: Squared) -> Change { min(@brakes, @traction(speed)) }

// Whether the car can go from one speed to the other on this step. These are the rules of the road.
pub spec fn Step.allows(self, from: Squared, to: Squared) -> Bool {
  is_held = from <= @cap() and to <= @cap()
  is_held and from - to <= @braking(from) and to - from <= @traction(to)
}

pub proof fn brakes_within_reason(step: Step, car: Car, speed: Squared) {
  require step.is_for(car)
  claim step.braking(speed) * 10_000_000 <= 2 * min(car.brakes, car.grip) * gravity * step.length
}

// Rounding costs the tires less than this much change of squared speed on a step. For each meter,
// it's about a ten-thousandth of a g.
const rounding = 3

// Whether physics lets the car go from one speed to the other on this step. With `is_cautious`, it
// must still do so when both the change and the speed are overstated by as much as rounding could.
pub spec fn Step.is_possible(self, car: Car, from: Int, to: Int, is_cautious: Bool) -> Bool {
  extra = if is_cautious { rounding } else { 0 }
  margin = if is_cautious and @limit() is some(limit) { friction.margin(limit) } else { 0 }
  (speed, amount) = (max(from, to) + margin, (from - to).abs() + extra)
  max(from, to) <= (@limit() else max_squared)
    and physics.brakes_can(car, @length, from - to)
    and physics.tires_can(car, @length, @bend?.corner, speed, amount)
}

// The rules of the road are those of physics: they allow nothing more, and only rounding less.
pub proof fn allows_what_physics_does(step: Step, car: Car, from: Squared, to: Squared) {
  require step.is_for(car)
  claim if step.allows(from, to) { step.is_possible(car, from, to, false) }
  claim if step.is_possible(car, from, to, true) { step.allows(from, to) }

  spec speed = max(from, to)
  if step.bend is some(bend) and speed <= bend.limit {
    traction_is_the_circle(step, car, bend, speed, (from - to).abs())
  }
}

proof fn traction_is_the_circle(step: Step, car: Car, bend: Bend, speed: Squared, amount: Int) {
  require step.tires == change(car.grip, step.length), step.bend == bend, bend.grip == car.grip
  require speed <= bend.limit, amount >= 0

  spec along = physics.share_of(car.grip, step.length, amount)
  spec more = physics.share_of(car.grip, step.length, amount + rounding)
  spec faster = speed + friction.margin(bend.limit)
  claim if amount <= step.traction(speed) { physics.leaves(bend.corner, car.grip, speed, along) }
  claim if amount > step.traction(speed) { not physics.leaves(bend.corner, car.grip, faster, more) }

  spec spare = bend.spare(speed)
  friction.spare_is_on_the_edge(bend, speed)
  if amount <= step.traction(speed) {
    physics.less_is_left(bend.corner, car.grip, speed, along, Share { part: spare, whole: million })
  } else if physics.leaves(bend.corner, car.grip, faster, more) {
    physics.less_is_left(
      bend.corner,
      car.grip,
      faster,
      Share { part: spare + 3, whole: million },
      more,
    )
  }
}

pub proof fn less_traction_when_faster(step: Step, slower: Squared, faster: Squared) {
  require slower <= faster
  claim step.traction(faster) <= step.traction(slower)

  if step.bend is some(bend) { friction.less_spare_when_faster(bend, slower, faster) }
}

// The highest speed on the step that differs from `other` by no more than both the tires and
// `most` allow. Traction only falls as the speed rises, so this can search by halves.
pub fn Step.highest_within(self, other: Squared, most: Change) -> Squared {
  claim result <= @cap()
  claim every speed: Squared {
    (speed <= result) == (speed <= @cap() and speed - other <= min(most, @traction(speed)))
  }

  var low: Squared = min(other, @cap()), high: Squared = min(other + min(most, @tires), @cap())

  // The tires usually aren't what holds the car back, so the highest speed is tried first.
  var guess: Squared = high
  while low < high {
    invariant low <= high <= @cap() and high - other <= most and low - other <= @traction(low)
    invariant low == high or low < guess <= high
    invariant every speed: Squared {
      if high < speed <= @cap() { speed - other > min(most, @traction(speed)) }
    }

    prove every speed: Squared {
      if speed >= guess {
        @traction(speed) <= @traction(guess)
      } else {
        @traction(speed) >= @traction(guess)
      }
    } by {
      less_traction_when_faster(self, min(speed, guess), max(speed, guess))
    }

    // The answer is between the guess and what its traction reaches. That closes in within a few
    // tries, which matters on a bank, where traction is slow to work out.
    reach = other + @traction(guess)
    if guess <= reach {
      (low, high) = (guess, min(high, reach))
    } else {
      (low, high) = (max(low, reach), guess - 1)
    }

    guess = (low + high + 1) / 2
  }

  low
}

// Whether a speed is far enough under the step's limit, by about a millionth, to brake down to.
pub spec fn Step.has_room(self, speed: Squared) -> Bool {
  limit = @limit() else return true
  (speed + 1) * million <= (million - 1) * limit
}

pub proof fn brakes_just_where_there_is_room(step: Step, speed: Squared) {
  require speed < max_squared
  claim step.has_room(speed) == (speed < step.cap() and step.braking(speed + 1) > 0)
}
