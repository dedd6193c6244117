// The values that unknowns can take under some linear inequalities, by the simplex method in exact
// arithmetic.
import ./equations { Contradiction }
import ./fraction { Fraction }
import ./linear { Linear, Unknown }

pub data Range { low: Fraction, high: Fraction }

// Each inequality has a slack, which is the amount that it holds by, and can't be negative. Slacks
// are numbered downward from -1, to keep them apart from the documents' unknowns. `rows` gives
// every unknown, and some slacks, in terms of the other slacks. Setting those to zero is always a
// point of the region, so a slack's row never has a negative constant.
pub type Region { rows: Map<Unknown, Linear>, slack_count: Int }

pub fn Region.new() -> Region { Region { rows: Map(), slack_count: 0 } }

fn is_slack(unknown: Unknown) -> Bool { unknown < 0 }

// Requires that the value isn't negative, and fails if no point of the region is left. The region
// has to stay bounded, so bring in one unknown at a time, by a lower and then an upper bound that
// are in order throughout the region.
pub fn Region.restrict(edit self, value: Linear) {
  var row = @express(value)
  @slack_count += 1
  slack = -@slack_count
  if row.terms.keys().max() is some(latest) and not is_slack(latest) {
    @exchange(slack, row, latest)
    return
  }

  if row.constant.is_negative() { row = @climb(row, stops_if_positive: true) }
  if row.constant.is_negative() { fail Contradiction {} }
  if row.known() is none { @rows[slack] = row }
}

// These don't change the region, but they leave it at another corner.
pub fn Region.highest(edit self, value: Linear) -> Fraction {
  @climb(@express(value), stops_if_positive: false).constant
}

// These two only go as far as they need to, which is often no way at all.
pub fn Region.can_be_positive(edit self, value: Linear) -> Bool {
  @climb(@express(value), stops_if_positive: true).constant.is_positive()
}

pub fn Region.can_be_negative(edit self, value: Linear) -> Bool {
  @can_be_positive(value.times(Fraction.whole(-1)))
}

pub fn Region.lowest(edit self, value: Linear) -> Fraction {
  @highest(value.times(Fraction.whole(-1))).negated()
}

pub fn Region.range(edit self, value: Linear) -> Range {
  Range { low: @lowest(value), high: @highest(value) }
}

fn Region.express(self, value: Linear) -> Linear {
  var row = copy value
  for unknown, _ in value.terms {
    if @rows.get(unknown) is some(known) { row.substitute(unknown, known) }
  }

  row
}

// Moves to a corner where the goal is highest, and returns the goal as it's expressed there. It
// takes the steepest way up. But while that gains nothing it takes the oldest slack, which is
// Bland's rule, and can't go in circles. The newest would do too, but can be a hundred times
// slower.
fn Region.climb(edit self, take start: Linear, stops_if_positive: Bool) -> Linear {
  var goal = start, is_stalled = false
  loop {
    if stops_if_positive and goal.constant.is_positive() { return goal }
    entering = way_up(goal, is_stalled) else return goal
    leaving = @first_to_run_out(entering) else panic("the region is bounded")
    row = @rows.swap_remove(leaving) else panic("the slack has a row")
    is_stalled = row.constant.is_zero()
    @exchange(leaving, row, entering)
    goal.substitute(entering, @rows[entering])
  }
}

fn way_up(goal: Linear, is_stalled: Bool) -> Unknown? {
  rising = goal.terms.filter_map((slack, slope) => if slope.is_positive() { slack } else { none })
  var chosen = try rising.max()
  if is_stalled { return chosen }
  for slack in rising {
    if goal.terms[slack].exceeds(goal.terms[chosen]) { chosen = slack }
  }

  chosen
}

// Returns the slack that first reaches zero as `entering` rises.
fn Region.first_to_run_out(self, entering: Unknown) -> Unknown? {
  var first: (Unknown, Fraction)? = none
  for slack, row in @rows {
    slope = row.terms.get(entering) else continue
    if not is_slack(slack) or not slope.is_negative() { continue }
    room = row.constant.over(slope.negated())
    if first is some((best, least))
        and not (least.exceeds(room) or (room == least and slack > best)) {
      continue
    }

    first = (slack, room)
  }

  (try first).0
}

// Turns `slack = row` into a row for `entering`, and puts that into all the others.
fn Region.exchange(edit self, slack: Unknown, row: Linear, entering: Unknown) {
  value = row.minus(Linear.unknown(slack)).solved_for(entering)
  for _, edit other in @rows { other.substitute(entering, value) }
  @rows[entering] = value
}
