// The controls that ask "what if I'd shut off sooner?"
import ../coasting_plan
import ../rules/coasting { Approach, Coast }
import ../session
import ../wording

// The slider stops at a coast that costs this many milliseconds, which is more than is ever
// suggested.
const most_cost = 30_000

const curve_width = 300.0
const curve_height = 44.0
const curve_pieces = 24

pub view Allowance() {
  <label class="allowance">
    "Time to spare on each approach"
    <select value={coasting_plan.allowance} on.change={coasting_plan.set_allowance(value)}>
      for seconds in [1, 2, 5, 10] { <option value={seconds * 1000}>"{seconds} s"</option> }
    </select>
  </label>
}

// A slider, under a curve of what each of its positions would cost.
pub view WhatIf(approach: Approach, coast: Coast) {
  live furthest =
    max(coasting.longest_coast(session.route, session.trace, approach, most_cost), coasting.step)
  live dearest = max(cost_of(approach, @furthest) else most_cost, 1)
  live curve = List
    .filled_by(curve_pieces + 1, i => @furthest * i / curve_pieces)
    .filter_map(meters => corner(meters, try cost_of(approach, meters)))
  live sooner = approach.shut_off - coast.from

  fn x(meters: Int) -> F64 { F64(meters) / F64(@furthest) * curve_width }
  fn y(cost: Int) -> F64 { curve_height - F64(cost) / F64(@dearest) * curve_height }
  fn corner(meters: Int, cost: Int) -> Text? { "{x(meters)},{y(cost)}" }

  <div class="what-if">
    <svg viewBox="0 0 {curve_width} {curve_height}" aria-hidden="true">
      <path d="M{@curve.join(" L")} V{curve_height} Z"/>
      <circle cx={x(@sooner)} cy={y(coast.cost(session.trace))} r="3.5"/>
      <text y="9">"{wording.meters(@furthest)} sooner would cost {wording.seconds(@dearest)}"</text>
    </svg>
    <input
      type="range"
      aria-label="Shut off sooner by"
      aria-valuetext={wording.meters(@sooner)}
      min="0"
      max={@furthest}
      step={coasting.step}
      value={@sooner}
      on.input={coasting_plan.choose(approach, value)}
    />
  </div>
}

fn cost_of(approach: Approach, sooner: Int) -> Int? {
  (try coasting.coast(session.route, session.trace, approach, sooner)).cost(session.trace)
}
