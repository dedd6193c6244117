// The values that unknowns can take under some linear inequalities, by the simplex method in exact
// arithmetic.
part proofs/region

import ./equations { Contradiction }
import ./fraction { Fraction }
import ./linear { Linear, Unknown, World }
import ./ratio { Ratio }

pub data Range { low: Fraction, high: Fraction }

pub spec fn Range.has(self, value: Ratio) -> Bool {
  not @low.value().exceeds(value) and not value.exceeds(@high.value())
}

// Each inequality has a slack, which is the amount that it holds by, and can't be negative. Slacks
// are numbered downward from -1, to keep them apart from the documents' unknowns. `rows` gives
// every unknown, and some slacks, in terms of the other slacks. Setting those to zero is always a
// point of the region, so a slack's row never has a negative constant.
pub type Region {
  rows: Map<Unknown, Linear>,
  slack_count: Int,
  pub readonly limits: ProofOnly<List<Linear>>,  // What `restrict` has been given.
}
  claim @slack_count == @limits.size
  claim every limit in @limits { has_no_slack(limit) }
  claim every world: World {
    if has_slacks(world, @limits) { hold_in(@rows, world) }
  }

// Says that these values of the unknowns meet all the inequalities.
pub spec fn Region.has(self, world: World) -> Bool { meets(world, @limits) }

pub spec fn meets(world: World, limits: [Linear]) -> Bool {
  every limit in limits { limit.at(world).top >= 0 }
}

pub fn Region.new() -> Region {
  claim result.limits.is_empty()

  Region { rows: Map(), slack_count: 0, limits: proof_only([]) }
}

fn is_slack(unknown: Unknown) -> Bool { unknown < 0 }

// Requires that the value isn't negative, and fails if no point of the region is left. The region
// has to stay bounded, so bring in one unknown at a time, by a lower and then an upper bound that
// are in order throughout the region. One that's only ever pushed down needs no upper bound.
pub fn Region.restrict(edit self, value: Linear) {
  claim identical(@limits, old @limits + [value])
  claim every world: World {
    @has(world) == ((old self).has(world) and value.at(world).top >= 0)
  }

  claim if fails {
    every world: World { not @has(world) }
  }

  var row = @express(value)
  @slack_count += 1
  @limits = proof_only(@limits + [value])
  slack = -@slack_count
  if row.terms.keys().max() is some(latest) and not is_slack(latest) {
    @exchange(slack, row, latest)
    return
  }

  if row.constant.is_negative() { row = @climb(row, stops_if_positive: true) }
  if row.constant.is_negative() {
    proof is_at_most(@limits, value, row)
    fail Contradiction {}
  }

  if row.known() is none { @rows[slack] = row }
}

// Returns the value at the corner that the region was last left at.
pub fn Region.at_corner(self, value: Linear) -> Fraction {
  var total = value.constant
  for unknown, multiple in value.terms {
    total = total.plus(multiple.times(@rows[unknown].constant))
  }

  total
}

// These don't change the region, but they leave it at another corner.
pub fn Region.highest(edit self, value: Linear) -> Fraction {
  claim identical(@limits, old @limits)
  claim every world: World {
    if @has(world) { not value.at(world).exceeds(result.value()) }
  }

  top = @climb(@express(value), stops_if_positive: false)
  proof is_at_most(@limits, value, top)
  top.constant
}

// These two only go as far as they need to, which is often no way at all.
pub fn Region.can_be_positive(edit self, value: Linear) -> Bool {
  claim identical(@limits, old @limits)
  claim every world: World {
    if @has(world) and value.at(world).top > 0 { result }
  }

  top = @climb(@express(value), stops_if_positive: true)
  proof if top.constant.top() <= 0 { is_at_most(@limits, value, top) }
  top.constant.is_positive()
}

pub fn Region.can_be_negative(edit self, value: Linear) -> Bool {
  claim identical(@limits, old @limits)
  claim every world: World {
    if @has(world) and value.at(world).top < 0 { result }
  }

  @can_be_positive(value.times(Fraction.whole(-1)))
}

pub fn Region.lowest(edit self, value: Linear) -> Fraction {
  claim identical(@limits, old @limits)
  claim every world: World {
    if @has(world) { not result.value().exceeds(value.at(world)) }
  }

  opposite = @highest(value.times(Fraction.whole(-1)))
  opposite.negated()
}

// Returns inequalities that are enough to keep the value from going any lower than it does, by
// their positions in the order that they were added.
pub fn Region.supports(edit self, value: Linear) -> List<Int> {
  claim identical(@limits, old @limits)

  top = @climb(@express(value.times(Fraction.whole(-1))), stops_if_positive: false)
  top.terms.keys().map(slack => -slack - 1)
}

pub fn Region.range(edit self, value: Linear) -> Range {
  claim identical(@limits, old @limits)
  claim every world: World {
    if @has(world) { result.has(value.at(world)) }
  }

  Range { low: @lowest(value), high: @highest(value) }
}

fn Region.express(self, value: Linear) -> Linear {
  claim has_no_slack(value)
  claim is_same(result, value, @limits)

  var row = copy value
  for unknown, _ in value.terms {
    if is_slack(unknown) { panic("slacks stay inside the region") }
    if @rows.get(unknown) is some(known) { row.substitute(unknown, known) }
  }

  row
}

// Moves to a corner where the goal is highest, and returns the goal as it's expressed there. It
// takes the steepest way up. But while that gains nothing it takes the oldest slack, which is
// Bland's rule, and can't go in circles. The newest would do too, but can be a hundred times
// slower.
fn Region.climb(edit self, take start: Linear, stops_if_positive: Bool) -> Linear {
  claim identical(@limits, old @limits)
  claim is_same(result, start, @limits)
  claim is_summit(result, @slack_count) or (stops_if_positive and result.constant.top() > 0)

  var goal = start, is_stalled = false
  loop {
    // A move to another corner only writes the goal another way.
    invariant is_same(goal, old start, @limits)

    if stops_if_positive and goal.constant.is_positive() { return goal }
    entering = way_up(goal, is_stalled) else {
      // An unknown that was never brought in could take the goal anywhere.
      if goal.terms.any((slack, _) => not (-@slack_count <= slack < 0)) {
        panic("the region is bounded")
      }

      return goal
    }

    leaving = @first_to_run_out(entering) else panic("the region is bounded")
    row = @rows.swap_remove(leaving) else panic("the slack has a row")
    is_stalled = row.constant.is_zero()
    @exchange(leaving, row, entering)
    goal.substitute(entering, @rows[entering])
  }
}

fn way_up(goal: Linear, is_stalled: Bool) -> Unknown? {
  claim if result is none {
    every _, slope in goal.terms { slope.top() <= 0 }
  }

  rising = goal.terms.filter_map((slack, slope) => if slope.is_positive() { slack } else { none })
  var chosen = try rising.max()
  if is_stalled { return chosen }
  for slack in rising {
    if goal.terms[slack].exceeds(goal.terms[chosen]) { chosen = slack }
  }

  chosen
}

// Returns the slack that first reaches zero as `entering` rises.
fn Region.first_to_run_out(self, entering: Unknown) -> Unknown? {
  var first: (Unknown, Fraction)? = none
  for slack, row in @rows {
    slope = row.terms.get(entering) else continue
    if not is_slack(slack) or not slope.is_negative() { continue }
    room = row.constant.over(slope.negated())
    if first is some((best, least))
        and not (least.exceeds(room) or (room == least and slack > best)) {
      continue
    }

    first = (slack, room)
  }

  (try first).0
}

// Turns `slack = row` into a row for `entering`, and puts that into all the others.
fn Region.exchange(edit self, slack: Unknown, row: Linear, entering: Unknown) {
  proved require every world: World {
    if has_slacks(world, @limits) { world.value(slack) == row.at(world) }
  }

  claim identical(@limits, old @limits)
  claim @rows.has(entering)

  value = row.minus(Linear.unknown(slack)).solved_for(entering)

  for _, edit other in @rows { other.substitute(entering, value) }

  @rows[entering] = value
}
