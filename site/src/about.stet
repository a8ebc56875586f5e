// What the calculator assumes, for someone who wants to match it to a game.

pub view About() {
  <details class="panel about">
    <summary>"How it's worked out"</summary>
    <dl>
      <div>
        <dt>"Downforce"</dt>
        <dd>
          "At speed v, downforce is g · (downforce / mass) · (v / 200 km/h)² for each unit of mass, but counts as 3g at most. It presses straight into the road, and changes neither drag nor top speed. On a straight, the load on the tires is g plus downforce."
        </dd>
      </div>
      <div>
        <dt>"Corners"</dt>
        <dd>
          "At speed v, radius r and banking θ, the load on the tires is g · cos θ + (v² / r) · sin θ for each unit of mass, but counts as 2g at most. Downforce is added after that. The sideways force is (v² / r) · cos θ − g · sin θ, or zero if that's negative. A corner's limit is the highest speed at which the sideways force is at most grip · load. The car follows the middle of the road, so enter the radius of the racing line if it may cut across."
        </dd>
      </div>
      <div>
        <dt>"Grip"</dt>
        <dd>
          "Turning leaves √((grip · load)² − sideways²) for braking or accelerating, but never more than a standing car would have on that bank with the downforce of the present speed. At the limit, the car can do neither. Grip can fade as a car slows, so each step of up to a meter uses only the lesser of what's left at its two ends. The road has no hills."
        </dd>
      </div>
      <div>
        <dt>"Power and brakes"</dt>
        <dd>
          "The engine always has its full power, and drag uses all of it at the top speed. A car enters at the entry speed or its top speed, whichever is lower. The brakes' figure is the hardest that the car can slow, drag included."
        </dd>
      </div>
      <div>
        <dt>"The driver"</dt>
        <dd>
          "The driver is flat out until the last moment at which every corner ahead can still be made, and any exit limit met, found to within a meter. Braking is called early if it starts before one corner and goes on to a later one, and could wait or wouldn't happen at all without that later corner, those after it and the exit limit."
        </dd>
      </div>
      <div>
        <dt>"The exit limit"</dt>
        <dd>
          "It applies to both cars, and only at the very end of the last piece. With none, the road is taken to be clear from there. A car brakes as late as it can to be at or below it, and one that can't slow to it has entered too fast. That braking is called early if it starts before a corner, and could wait or wouldn't happen at all with no exit limit."
        </dd>
      </div>
    </dl>
  </details>
}
