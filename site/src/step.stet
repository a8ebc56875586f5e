// A step is up to a meter of road, with what one car can do on it.
import ./car { Car }
import ./friction { Bend, Limit, Spare, million }
import ./grip
import ./physics { Share }
import ./track { Millimeters, Shape }
import ./units { CentiG, Squared, gravity, max_squared }

pub type StepLength = Int where 400 <= it <= 1000

// A change of squared speed over one step.
pub type Change = Int where 0 <= it <= 410_000

// What the weakest tires can do on the shortest step, in thousandths, rounded down.
const least_tires = 3_000_000

// So with the least grip that's ever spare, they can still make a change of 1.
expect least_tires * friction.least_spare >= 1000 * million

// A change in thousandths, so that four times as much grip doesn't lose four times the rounding.
type FineChange = Int where least_tires <= it <= 102_000_000

// `length` is in millimeters. `tires` and `brakes` are what each could change the speed by, with no
// turning and no downforce.
pub data Step {
  piece: Size,
  length: StepLength,
  bend: Bend?,
  car: Car,
  tires: FineChange,
  brakes: Change,
} where brakes > 0

// This is v² − u² = 2as, rounded down.
fn change(acceleration: CentiG, length: StepLength) -> FineChange {
  2 * acceleration * gravity * length / 10_000
}

pub fn bend_of(shape: Shape, car: Car) -> Bend? {
  claim match shape {
    :corner(corner) => result is some(bend) and bend.corner == corner and bend.car == car
    :straight(_) => result is none
  }

  :corner(corner) = shape else return none
  Bend(corner, car)
}

pub fn Step.new(piece: Size, length: StepLength, bend: Bend?, car: Car) -> Step {
  // A car with no downforce keeps to whole changes, so that saved designs keep their speeds.
  fine = change(car.grip, length)
  tires = if car.downforce == 0 { fine - fine % 1000 } else { fine }
  Step { piece, length, bend, car, tires, brakes: change(car.brakes, length) / 1000 }
}

spec fn Step.is_for(self, car: Car) -> Bool {
  self == Step(@piece, @length, @bend, car) and (@bend?.car else car) == car
}

// Cuts a length into steps that are as near to equal as millimeters allow.
fn step_lengths(length: Millimeters) -> List<StepLength> {
  claim result.sum() == length and result.size <= 5000

  count = length.ceil_div(1000)
  (short, spare) = (length / count, length % count)
  var lengths = List<StepLength>()
  for i in 0..count {
    invariant lengths.sum() == i * short + min(i, spare)

    lengths.push(if i < spare { short + 1 } else { short })
  }

  lengths
}

spec fn length_on(steps: [Step], piece: Int) -> Int {
  steps.sum(step => if step.piece == piece { step.length } else { 0 })
}

pub spec fn are_in_order(steps: [Step]) -> Bool {
  every i in 0..steps.size {
    every earlier in 0..i { steps[earlier].piece <= steps[i].piece }
  }
}

// Whether each step has its own piece's bend, and the steps cover every piece, in order.
pub spec fn is_cut(shapes: [Shape], car: Car, steps: [Step]) -> Bool {
  are_for_the_car = every step in steps {
    step.piece < shapes.size
      and step == Step(step.piece, step.length, bend_of(shapes[step.piece], car), car)
  }

  are_for_the_car
    and (every piece in 0..shapes.size { length_on(steps, piece) == shapes[piece].length() })
    and are_in_order(steps)
}

pub fn cut(shapes: [Shape], car: Car) -> List<Step> {
  claim is_cut(shapes, car, result)
  claim result.size <= 5000 * shapes.size

  var steps = List<Step>()
  for piece, shape in shapes {
    bend = bend_of(shape, car)
    lengths = step_lengths(shape.length())
    spec before = steps
    for i, length in lengths {
      invariant every other in 0..shapes.size {
        length_on(steps, other)
          == length_on(before, other) + if other == piece { lengths[..i].sum() } else { 0 }
      }

      steps.push(Step(piece, length, bend, car))
    }
  }

  steps
}

// The point at which a piece starts, which is the number of steps before it.
pub fn start_of(steps: [Step], piece: Size) -> Size {
  claim result <= steps.size
  claim if are_in_order(steps) {
    every i in 0..steps.size { (i < result) == (steps[i].piece < piece) }
  }

  steps.partition_point(it => it.piece < piece)
}

pub fn end_of(steps: [Step], piece: Size) -> Size { start_of(steps, piece + 1) }

pub fn Step.meters(self) -> F64 { F64(@length) / 1000.0 }

pub fn Step.limit(self) -> Limit? { @bend?.limit }

// The highest speed that's allowed anywhere on the step.
pub fn Step.cap(self) -> Squared { min(@limit() else max_squared, max_squared) }

fn Step.spare(self, speed: Squared) -> Spare {
  if @bend is some(bend) { bend.spare(speed) } else { friction.spare_on_straight(@car, speed) }
}

// How much the tires could change the speed by, with the grip that's left at this speed.
pub fn Step.traction(self, speed: Squared) -> Change { @tires * @spare(speed) / (1000 * million) }

// The tires may use only the lesser of what's left at the step's two ends.
spec fn Step.grips(self, from: Squared, to: Squared) -> Bool {
  (from - to).abs() <= min(@traction(from), @traction(to))
}

// Whether the car can go from one speed to the other on this step. These are the rules of the road.
pub spec fn Step.allows(self, from: Squared, to: Squared) -> Bool {
  from <= @cap() and to <= @cap() and from - to <= @brakes and @grips(from, to)
}

// Whether a change of speed is within the brakes, and within the grip that the car has on a
// straight with the downforce of the slower end: |u² − v²| ≤ 2as.
pub spec fn Step.is_within_reason(self, car: Car, from: Int, to: Int) -> Bool {
  physics.brakes_can(car, @length, from - to)
    and physics.tires_can(car, @length, none, min(from, to), (from - to).abs())
}

pub proof fn stays_within_reason(step: Step, car: Car, from: Squared, to: Squared) {
  require step.is_possible(car, from, to)
  claim step.is_within_reason(car, from, to)

  if step.bend is some(bend) {
    physics.tires_can_on_straight(car, step.length, bend.corner, min(from, to), (from - to).abs())
  }
}

// Rounding costs the tires less than this much change of squared speed on a step. It's under 1 each
// for `tires`, for `friction.spare_rounding` and for the division in `traction`. For each meter,
// it's about a ten-thousandth of a g.
const rounding = 3

spec fn Step.margin(self) -> Int {
  if @limit() is some(limit) { friction.margin(limit) } else { 0 }
}

// Whether physics lets the car go from one speed to the other on this step.
pub spec fn Step.is_possible(self, car: Car, from: Int, to: Int) -> Bool {
  @is_possible_with(car, from, to, more_change: 0, more_speed: 0)
}

// Whether it still does when the change and the speed are overstated by as much as rounding could.
pub spec fn Step.is_possible_despite_rounding(self, car: Car, from: Int, to: Int) -> Bool {
  @is_possible_with(car, from, to, more_change: rounding, more_speed: @margin())
}

// The tires have to manage `more_change` than they make, with `more_speed` at the faster end.
spec fn Step.is_possible_with(
  self,
  car: Car,
  from: Int,
  to: Int,
  more_change: Int,
  more_speed: Int,
) -> Bool {
  amount = (from - to).abs() + more_change
  max(from, to) <= (@limit() else max_squared)
    and physics.brakes_can(car, @length, from - to)
    and physics.tires_can(car, @length, @bend?.corner, min(from, to), amount)
    and physics.tires_can(car, @length, @bend?.corner, max(from, to) + more_speed, amount)
}

// The rules of the road are those of physics: they allow nothing more, and only rounding less.
pub proof fn allows_what_physics_does(step: Step, car: Car, from: Squared, to: Squared) {
  require step.is_for(car)
  claim if step.allows(from, to) { step.is_possible(car, from, to) }
  claim if step.is_possible_despite_rounding(car, from, to) { step.allows(from, to) }

  spec (slower, faster, amount) = (min(from, to), max(from, to), (from - to).abs())
  if faster <= step.cap() {
    traction_is_the_grip(step, car, slower, amount)
    traction_is_the_grip(step, car, faster, amount)
    if step.is_possible_despite_rounding(car, from, to) {
      spec (corner, top, more) = (step.bend?.corner, faster + step.margin(), amount + rounding)
      physics.tires_can_between(car, step.length, corner, slower, faster, top, more)
      physics.tires_can_between(car, step.length, corner, slower, slower + step.margin(), top, more)
    }
  }
}

proof fn traction_is_the_grip(step: Step, car: Car, speed: Squared, amount: Int) {
  require step.is_for(car), speed <= step.cap(), amount >= 0

  spec (length, corner) = (step.length, step.bend?.corner)
  claim if amount <= step.traction(speed) { physics.tires_can(car, length, corner, speed, amount) }
  claim if amount > step.traction(speed) {
    not physics.tires_can(car, length, corner, speed, amount + rounding)
      or not physics.tires_can(car, length, corner, speed + step.margin(), amount + rounding)
  }

  spec along = physics.share_of(car.grip, length, amount)
  spec more = physics.share_of(car.grip, length, amount + rounding)
  spec inside = Share { part: step.spare(speed), whole: million }
  spec outside = Share { part: inside.part + friction.spare_rounding, whole: million }
  traction_rounds_down(step, car, inside.part, amount)
  if step.bend is some(bend) {
    spec faster = speed + step.margin()
    friction.spare_is_on_the_edge(bend, speed)
    if amount > step.traction(speed)
        and physics.leaves(bend.corner, car, speed, more)
        and physics.leaves(bend.corner, car, faster, more) {
      physics.less_is_left(bend.corner, car, speed, outside, more)
      physics.less_is_left(bend.corner, car, faster, outside, more)
    }
  } else {
    spec parts = grip.parts(car)
    spec straight = Share { part: parts + grip.downforce(car, speed), whole: parts }
    if amount <= step.traction(speed) {
      physics.shares_keep_order(along, inside, straight)
    } else if more.is_at_most(straight) {
      physics.shares_keep_order(outside, more, straight)
    }
  }
}

// Traction is the spare share of the tires' true figure, less no more than `rounding`.
proof fn traction_rounds_down(step: Step, car: Car, spare: Spare, amount: Int) {
  require step.is_for(car), amount >= 0, car.downforce > 0 or spare <= million

  spec along = physics.share_of(car.grip, step.length, amount)
  spec more = physics.share_of(car.grip, step.length, amount + rounding)
  claim if amount <= step.tires * spare / (1000 * million) {
    along.is_at_most(Share { part: spare, whole: million })
  } else {
    Share { part: spare + 6, whole: million }.is_at_most(more)
  }

  mul_monotonic(
    along.whole,
    (step.tires + if car.downforce == 0 { 1000 } else { 1 }) * 10_000,
    spare,
  )
}

// Without downforce, a faster car never has more grip.
pub proof fn less_traction_when_faster(step: Step, car: Car, slower: Squared, faster: Squared) {
  require step.is_for(car), car.downforce == 0, slower <= faster
  claim step.traction(faster) <= step.traction(slower)

  if step.bend is some(bend) { friction.less_spare_when_faster(bend, slower, faster) }
}

spec fn is_between(speed: Int, one: Int, other: Int) -> Bool {
  min(one, other) <= speed <= max(one, other)
}

// Traction may rise with the speed and then fall, but it never dips and recovers.
pub proof fn traction_never_dips(step: Step, one: Squared, middle: Squared, other: Squared) {
  require is_between(middle, one, other)
  claim step.traction(middle) >= min(step.traction(one), step.traction(other))

  if step.bend is some(bend) {
    friction.spare_never_dips(bend, min(one, other), middle, max(one, other))
  }
}

fn moved(from: Squared, goal: Squared, amount: Int) -> Squared {
  require 0 <= amount <= (goal - from).abs()

  if goal > from { from + amount } else { from - amount }
}

// The speed nearest to `goal` that the tires can take the car to. Since traction never dips, they
// can make any smaller change too, so this can search by halves.
fn Step.toward(self, from: Squared, goal: Squared) -> Squared {
  claim is_between(result, from, goal)
  claim every speed: Squared {
    if is_between(speed, from, goal) { @grips(from, speed) == is_between(speed, from, result) }
  }

  if goal == from { return from }
  var low: Change = 0, high: Change = min((goal - from).abs(), @traction(from))

  // The tires usually aren't what holds the car back, so the largest change is tried first.
  var guess: Change = high
  while low < high {
    invariant low <= high <= min((goal - from).abs(), @traction(from))
    invariant low == high or low < guess <= high
    invariant every speed: Squared {
      if is_between(speed, from, goal) {
        if (speed - from).abs() <= low {
          @grips(from, speed)
        } else {
          (speed - from).abs() <= high or not @grips(from, speed)
        }
      }
    }

    // A smaller change has at least the guess's traction, and a larger one has no more.
    spec tried = moved(from, goal, guess)
    prove every speed: Squared {
      if is_between(speed, from, tried) {
        @traction(speed) >= min(@traction(from), @traction(tried))
      }
    } by {
      traction_never_dips(self, from, speed, tried)
    }

    prove every speed: Squared {
      if is_between(tried, from, speed) {
        @traction(tried) >= min(@traction(from), @traction(speed))
      }
    } by {
      // This is the same lemma, with the guess in the middle.
      traction_never_dips(self, from, tried, speed)
    }

    // The answer is between the guess and its traction. That closes in within a few tries, which
    // matters on a bank, where traction is slow to work out.
    there = @traction(moved(from, goal, guess))
    if guess <= there {
      (low, high) = (guess, min(high, there))
    } else {
      (low, high) = (max(low, there), guess - 1)
    }

    guess = (low + high + 1) / 2
  }

  moved(from, goal, low)
}

// The highest speed on the step that differs from `other` by no more than both the tires and
// `most` allow.
pub fn Step.highest_within(self, other: Squared, most: Squared) -> Squared {
  claim result <= @cap()
  claim every speed: Squared {
    (speed <= result)
      == (speed <= @cap() and speed - other <= min(most, min(@traction(other), @traction(speed))))
  }

  if other >= @cap() { return @cap() }
  @toward(other, min(other + most, @cap()))
}

// The lowest speed that the car can brake to, if it starts the step at this one.
pub fn Step.hardest_braking(self, from: Squared) -> Squared {
  require from <= @cap()
  claim result <= from
  claim every speed: Squared {
    if speed <= from { @allows(from, speed) == (speed >= result) }
  }

  @toward(from, max(from - @brakes, 0))
}

// A car that can make a change of speed can make any part of it.
pub proof fn allows_any_part(step: Step, from: Squared, to: Squared, middle: Squared) {
  require step.allows(from, to), is_between(middle, from, to)
  claim step.allows(from, middle) and step.allows(middle, to)

  traction_never_dips(step, from, middle, to)
}

// A car that can end a step at or under a speed can brake from where it starts to just that speed.
pub proof fn starts_within(step: Step, from: Squared, to: Squared, ceiling: Squared) {
  require step.allows(from, to), to <= ceiling
  claim from <= step.highest_within(ceiling, step.brakes)

  if ceiling < from { allows_any_part(step, from, to, ceiling) }
}

// Whether a speed is far enough under the step's limit, by about a millionth, to brake down to.
pub spec fn Step.has_room(self, speed: Squared) -> Bool {
  limit = @limit() else return true
  (speed + 1) * million <= (million - 1) * limit
}

pub proof fn brakes_just_where_there_is_room(step: Step, speed: Squared) {
  require speed < max_squared
  claim step.has_room(speed) == step.allows(speed + 1, speed)
}
