// Finds the capacities of bowls that nest with the ones that a form lists.
import ./clay { Clay }
import ./form { BowlCount, Capacity, Form, Nest, most_steps }
import ./making { sized }
import ./nesting { Bowl }
import ./studio { Mistake, Studio }

// A form that has `nest`, with the clays that it's made in.
data Order { studio: Studio, form: Form, nest: Nest, clays: List<Clay> }

// The capacities so far, from the largest, and a stack of their bowls for each of an order's clays.
// The bowls are kept because sizing one is slow.
data Chosen { capacities: List<Capacity>, stacks: List<List<Bowl>> }

type Side = inside | outside

// Returns the capacities of a form's sets, from the largest.
pub fn capacities_of(studio: Studio, form: Form) -> List<Capacity> {
  listed = form.capacities_ml.sorted_by(capacity => -capacity.units)
  nest = form.nest else return listed

  order = Order { studio, form, nest, clays: studio.clays_for(form) }
  filled = order.grown(order.start(listed), :inside, nest.inside)
  order.grown(filled, :outside, nest.outside).capacities
}

fn Order.start(self, listed: [Capacity]) -> Chosen {
  // A bowl that can't be made in any of the clays is reported before a misfit in the first.
  stacks =
    @clays.map(clay => listed.map(wanted => Bowl.of(@form, sized(@studio, @form, clay, wanted))))
  for at, bowls in stacks {
    if @misfit_in(bowls, listed) is some(why) {
      fail Mistake {
        message: "{@form.name} in {@clays[at].name}: the listed bowls don't fit together: {why}",
      }
    }
  }

  Chosen { capacities: listed, stacks }
}

// Adds this many bowls on one side, one at a time.
fn Order.grown(self, start: Chosen, side: Side, count: BowlCount) -> Chosen {
  var chosen = start
  for _ in 0..count {
    chosen = @with_closest(chosen, side) else {
      found = chosen.capacities.filter(each => not start.capacities.has(each))
      sizes: Text = if found.is_empty() { "" } else { ": {in_words(found)}" }
      fail Mistake {
        message: "{@form.name}: found only {found.size} of {count} {side.name}{sizes}",
      }
    }
  }

  chosen
}

// Gauges are rounded, so a capacity may fit where one that's further off doesn't. Bisection would
// miss it, so each is tried in turn.
fn Order.with_closest(self, chosen: Chosen, side: Side) -> Chosen? {
  for tried in 0..most_steps {
    steps = if side is :inside { most_steps - tried } else { tried + 1 }
    wanted = Capacity.units(steps * @nest.step())
    if not side.is_beyond(wanted, chosen.capacities) { continue }
    if @with_bowl(chosen, side, wanted) is some(next) { return next }
  }

  none
}

// Returns none unless, in every clay, the bowl can be made and fits together with the others.
fn Order.with_bowl(self, chosen: Chosen, side: Side, wanted: Capacity) -> Chosen? {
  capacities = side.joined(chosen.capacities, wanted)
  var stacks = List<List<Bowl>>()
  for at, clay in @clays {
    bowls = side.joined(chosen.stacks[at], try bowl_for(@studio, @form, clay, wanted))
    if @misfit_in(bowls, capacities) is not none { return none }
    stacks.push(bowls)
  }

  Chosen { capacities, stacks }
}

fn Side.is_beyond(self, wanted: Capacity, so_far: [Capacity]) -> Bool {
  match self {
    :inside => wanted < so_far[so_far.size - 1]
    :outside => wanted > so_far[0]
  }
}

fn Side.joined<T: Copy>(self, so_far: [T], take added: T) -> List<T> {
  var items = copy so_far
  items.insert(if self is :inside { items.size } else { 0 }, added)
  items
}

// Returns none if the bowl can't be made.
fn bowl_for(studio: Studio, form: Form, clay: Clay, wanted: Capacity) -> Bowl? {
  Bowl.of(form, sized(studio, form, clay, wanted)) catch Mistake(_) { none }
}

// Says why the bowls don't fit together, or returns none if they do.
fn Order.misfit_in(self, bowls: [Bowl], capacities: [Capacity]) -> Text? {
  names = capacities.map(wanted => "the {wanted.text().without_trailing_zeros()} ml bowl")
  if nesting.judge(bowls, @studio.nesting_gap_mm.units).fault(names) is some(why) { return why }

  limit = try @nest.above_rim_mm
  high = try nesting.high_rim(bowls, limit.units)

  // To the nearest millimeter, a near miss would seem to be within the limit.
  rise = ExactMm.units(high.rise).text().without_trailing_zeros()
  allowed = limit.text().without_trailing_zeros()
  "the rim of {names[high.inner]} stands {rise} mm above that of {names[high.inner - 1]}, and above_rim_mm is {allowed}"
}

type ExactMm = Decimal(3)

// Writes capacities so that they can be copied into the studio's file.
pub fn in_words(capacities: [Capacity]) -> Text {
  "{capacities.map(each => each.text().without_trailing_zeros()).join(", ")} ml"
}
