// Finds the capacities of bowls that nest with the ones that a form lists.
import ./clay { Clay }
import ./form { BowlCount, Capacity, Form, Nest, most_steps }
import ./making { sized }
import ./nesting { Bowl }
import ./studio { Mistake, Studio }
import ./wording

// A form that has `nest`, with the clays that it's made in.
data Order { studio: Studio, form: Form, nest: Nest, clays: List<Clay> }

// The capacities so far, from the largest, and a stack of their bowls for each of an order's clays.
// The bowls are kept because sizing one is slow.
data Chosen { capacities: List<Capacity>, stacks: List<List<Bowl>> }

type Side = inside | outside

// These are the bowls that the capacities give, if they're listed by hand in this clay.
spec fn are_bowls_for(
  bowls: [Bowl],
  studio: Studio,
  form: Form,
  clay: Clay,
  capacities: [Capacity],
) -> Bool {
  bowls.size == capacities.size
    and every at, wanted in capacities { bowl_for(studio, form, clay, wanted) == bowls[at] }
}

// The bowls are a nesting set, and keep any limit on rims.
pub spec fn is_as_asked(bowls: [Bowl], studio: Studio, nest: Nest) -> Bool {
  opaque

  nesting.is_nesting_set(bowls, studio.nesting_gap_mm.units)
    and if nest.above_rim_mm is some(limit) { nesting.keeps_rims(bowls, limit.units) } else { true }
}

spec fn Order.fit_in(self, clay: Clay, capacities: [Capacity]) -> Bool {
  any bowls: List<Bowl> {
    are_bowls_for(bowls, @studio, @form, clay, capacities) and is_as_asked(bowls, @studio, @nest)
  }
}

spec fn Order.fit_together(self, capacities: [Capacity]) -> Bool {
  opaque

  every clay in @clays { @fit_in(clay, capacities) }
}

// The capacity is a whole number of steps beyond those so far, and fits together with them.
spec fn Order.could_add(self, so_far: [Capacity], side: Side, wanted: Capacity) -> Bool {
  step = @nest.step_ml * 1000
  so_far.size > 0
    and wanted.units % step == 0
    and step <= wanted.units <= 1000 * step
    and match side {
      :inside => wanted < so_far[so_far.size - 1] and @fit_together(so_far + [wanted])
      :outside => wanted > so_far[0] and @fit_together([wanted] + so_far)
    }
}

// It's the greatest that could be added inside, or the least outside.
spec fn Order.is_closest(self, so_far: [Capacity], side: Side, found: Capacity) -> Bool {
  opaque

  @could_add(so_far, side, found) and every other: Capacity {
    if @could_add(so_far, side, other) {
      if side is :inside { other <= found } else { other >= found }
    }
  }
}

// `after` is `before` with this many more on one side, each the closest when it was added.
spec fn Order.is_grown(
  self,
  before: [Capacity],
  side: Side,
  count: Int,
  after: [Capacity],
) -> Bool {
  count >= 0 and after.size == before.size + count and match side {
    :inside => {
      after[..before.size] == before
        and every at in before.size..after.size { @is_closest(after[..at], :inside, after[at]) }
    }
    :outside => {
      after[count..] == before
        and every at in 0..count { @is_closest(after[at + 1..], :outside, after[at]) }
    }
  }
}

// The stacks are those of the chosen capacities, and are as they were asked for in every clay.
spec fn Order.is_met_by(self, chosen: Chosen) -> Bool {
  chosen.capacities.size > 0 and chosen.stacks.size == @clays.size and every at, clay in @clays {
    are_bowls_for(chosen.stacks[at], @studio, @form, clay, chosen.capacities)
      and is_as_asked(chosen.stacks[at], @studio, @nest)
  }
}

spec fn is_listed(capacities: [Capacity], form: Form) -> Bool {
  is_permutation(capacities, form.capacities_ml)
    and every i in 1..capacities.size { capacities[i - 1] >= capacities[i] }
}

// The capacities are the listed ones and, with `nest`, those that are chosen inside and then
// outside.
pub spec fn is_right_choice(capacities: [Capacity], studio: Studio, form: Form) -> Bool {
  opaque

  nest = form.nest else return is_listed(capacities, form)
  if capacities.size < nest.outside + nest.inside { return false }
  filled = capacities[nest.outside..]
  listed = filled[..filled.size - nest.inside]
  order_for(studio, form) is some(order)
    and is_listed(listed, form)
    and order.is_grown(listed, :inside, nest.inside, filled)
    and order.is_grown(filled, :outside, nest.outside, capacities)
    and order.fit_together(capacities)
}

// In any of the form's clays, the bowls for the chosen capacities are as they were asked for.
pub proof fn fits_as_asked(
  bowls: [Bowl],
  studio: Studio,
  form: Form,
  clay: Clay,
  capacities: [Capacity],
) {
  require is_right_choice(capacities, studio, form)
  require studio.clays_for(form) returns clays and clays.has(clay)
  require bowls.size == capacities.size and every at, wanted in capacities {
    if bowl_for(studio, form, clay, wanted) is some(made) { made == bowls[at] }
  }

  claim if form.nest is some(nest) { bowls.size >= 2 and is_as_asked(bowls, studio, nest) }

  prove every others: List<Bowl> {
    if are_bowls_for(others, studio, form, clay, capacities) { identical(others, bowls) }
  }
}

// For claims only. Returns none if the form has no `nest`, or names a clay that the studio lacks.
fn order_for(studio: Studio, form: Form) -> Order? {
  Order { studio, form, nest: try form.nest, clays: studio.clays_for(form) catch _ { return none } }
}

// Returns the capacities of a form's sets, from the largest.
pub fn capacities_of(studio: Studio, form: Form) -> List<Capacity> {
  claim if succeeds { is_right_choice(result, studio, form) }

  listed = form.capacities_ml.sorted_by(capacity => -capacity.units)
  nest = form.nest else return listed

  order = Order { studio, form, nest, clays: studio.clays_for(form) }
  filled = order.grown(order.start(listed), :inside, nest.inside)
  order.grown(filled, :outside, nest.outside).capacities
}

fn Order.start(self, listed: [Capacity]) -> Chosen {
  require listed.size > 0

  claim if succeeds { result.capacities == listed and @is_met_by(result) }

  // A bowl that can't be made in any of the clays is reported before a misfit in the first.
  stacks = @clays.map(clay => @stack_in(clay, listed))
  for at, bowls in stacks {
    if @misfit_in(bowls, listed) is some(why) {
      set = wording.set_name(@form, @clays[at])
      fail Mistake { message: wording.listed_bowls_refusal(set, why) }
    }
  }

  Chosen { capacities: listed, stacks }
}

fn Order.stack_in(self, clay: Clay, listed: [Capacity]) -> List<Bowl> {
  claim if succeeds { are_bowls_for(result, @studio, @form, clay, listed) }

  listed.map(wanted => Bowl.of(@form, sized(@studio, @form, clay, wanted)))
}

// Adds this many bowls on one side, one at a time.
fn Order.grown(self, start: Chosen, side: Side, count: BowlCount) -> Chosen {
  proved require @is_met_by(start)

  claim if succeeds {
    @is_met_by(result) and @is_grown(start.capacities, side, count, result.capacities)
  }

  var chosen = start
  for added in 0..count {
    invariant @is_met_by(chosen) and @is_grown(start.capacities, side, added, chosen.capacities)

    chosen = @with_closest(chosen, side) else {
      found = chosen.capacities.filter(each => not start.capacities.has(each))
      fail Mistake { message: wording.too_few_refusal(@form, side.name, count, found) }
    }
  }

  chosen
}

// Gauges are rounded, so a capacity may fit where one that's further off doesn't. Bisection would
// miss it, so each is tried in turn.
fn Order.with_closest(self, chosen: Chosen, side: Side) -> Chosen? {
  proved require @is_met_by(chosen)

  claim if result is some(next) {
    @is_met_by(next) and @is_grown(chosen.capacities, side, 1, next.capacities)
  } else {
    every other: Capacity { not @could_add(chosen.capacities, side, other) }
  }

  for tried in 0..most_steps {
    invariant every other: Capacity {
      if @could_add(chosen.capacities, side, other) {
        if side is :inside {
          other.units <= (most_steps - tried) * @nest.step()
        } else {
          other.units >= (tried + 1) * @nest.step()
        }
      }
    }

    steps = if side is :inside { most_steps - tried } else { tried + 1 }
    wanted = Capacity.units(steps * @nest.step())
    if not side.is_beyond(wanted, chosen.capacities) { continue }
    if @with_bowl(chosen, side, wanted) is some(next) { return next }
  }

  none
}

// Returns none unless, in every clay, the bowl can be made and fits together with the others.
fn Order.with_bowl(self, chosen: Chosen, side: Side, wanted: Capacity) -> Chosen? {
  proved require @is_met_by(chosen)

  spec joined = if side is :inside {
    chosen.capacities + [wanted]
  } else {
    [wanted] + chosen.capacities
  }

  claim (result is not none) == @fit_together(joined)
  claim if result is some(next) { next.capacities == joined and @is_met_by(next) }

  capacities = side.joined(chosen.capacities, wanted)
  var stacks = List<List<Bowl>>()
  for at, clay in @clays {
    invariant stacks.size == at and every i in 0..at {
      are_bowls_for(stacks[i], @studio, @form, @clays[i], capacities)
        and is_as_asked(stacks[i], @studio, @nest)
    }

    bowls = side.joined(chosen.stacks[at], try bowl_for(@studio, @form, clay, wanted))
    if @misfit_in(bowls, capacities) is not none { return none }
    stacks.push(bowls)
  }

  Chosen { capacities, stacks }
}

fn Side.is_beyond(self, wanted: Capacity, so_far: [Capacity]) -> Bool {
  match self {
    :inside => wanted < so_far[so_far.size - 1]
    :outside => wanted > so_far[0]
  }
}

fn Side.joined<T: Copy>(self, so_far: [T], take added: T) -> List<T> {
  claim identical(result, if self is :inside { so_far + [added] } else { [added] + so_far })

  var items = copy so_far
  items.insert(if self is :inside { items.size } else { 0 }, added)
  items
}

// Returns none if the bowl can't be made.
pub fn bowl_for(studio: Studio, form: Form, clay: Clay, wanted: Capacity) -> Bowl? {
  claim if sized(studio, form, clay, wanted) returns pot {
    result == Bowl.of(form, pot)
  } else {
    result is none
  }

  Bowl.of(form, sized(studio, form, clay, wanted)) catch Mistake(_) { none }
}

// Says why the bowls don't fit together, or returns none if they do.
fn Order.misfit_in(self, bowls: [Bowl], capacities: [Capacity]) -> Text? {
  claim (result is none) == is_as_asked(bowls, @studio, @nest)

  names = capacities.map(wanted => wording.bowl_name(wanted))
  verdict = nesting.judge(bowls, @studio.nesting_gap_mm.units)
  if wording.nesting_fault(verdict, names) is some(why) { return why }

  limit = try @nest.above_rim_mm
  wording.rim_fault(try nesting.high_rim(bowls, limit.units), limit, names)
}
