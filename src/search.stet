// Finds the capacities of bowls that nest with the ones that a form lists.
import ./clay { Clay }
import ./form { Capacity, Form, Nest, most_steps }
import ./making { sized }
import ./nesting { Bowl }
import ./studio { Mistake, Studio }

// The bowls so far in one clay, from the largest. They're kept because sizing one is slow.
data Stack { clay: Clay, bowls: List<Bowl> }

// The capacities so far, from the largest, and their bowls in each of the form's clays.
data Chosen { capacities: List<Capacity>, stacks: List<Stack> }

type Side = inside | outside

// Returns the capacities of a form's sets, from the largest.
pub fn capacities_of(studio: Studio, form: Form) -> List<Capacity> {
  listed = form.capacities_ml.sorted_by(capacity => -capacity.units)
  nest = form.nest else return listed

  start = Chosen.of_listed(studio, form, nest, listed)
  filled = start.grown(studio, form, nest, :inside, nest.inside)
  filled.grown(studio, form, nest, :outside, nest.outside).capacities
}

fn Chosen.of_listed(studio: Studio, form: Form, nest: Nest, listed: [Capacity]) -> Chosen {
  // A bowl that can't be made in any of the clays is reported before a misfit in the first.
  stacks = studio.clays_for(form).map(clay => Stack {
    clay,
    bowls: listed.map(wanted => Bowl.of(form, sized(studio, form, clay, wanted))),
  })

  for stack in stacks {
    if misfit_in(studio, nest, stack.bowls, listed) is some(why) {
      fail Mistake {
        message: "{form.name} in {stack.clay.name}: the listed bowls don't fit together: {why}",
      }
    }
  }

  Chosen { capacities: listed, stacks }
}

// Adds this many bowls on one side, one at a time.
fn Chosen.grown(self, studio: Studio, form: Form, nest: Nest, side: Side, count: Int) -> Chosen {
  var chosen = self
  for _ in 0..count {
    chosen = chosen.with_closest(studio, form, nest, side) else fail too_few(
      form,
      side,
      count,
      chosen.capacities.filter(each => not @capacities.has(each)),
    )
  }

  chosen
}

fn too_few(form: Form, side: Side, count: Int, found: [Capacity]) -> Mistake {
  sizes: Text = if found.is_empty() { "" } else { ": {in_words(found)}" }
  Mistake { message: "{form.name}: found only {found.size} of {count} {side.name}{sizes}" }
}

// Gauges are rounded, so a capacity may fit where one that's further off doesn't. Bisection would
// miss it, so each is tried in turn.
fn Chosen.with_closest(self, studio: Studio, form: Form, nest: Nest, side: Side) -> Chosen? {
  for tried in 0..most_steps {
    steps = if side is :inside { most_steps - tried } else { tried + 1 }
    wanted = Capacity.units(steps * nest.step())
    if not side.is_beyond(wanted, @capacities) { continue }
    if @with_bowl(studio, form, nest, side, wanted) is some(chosen) { return chosen }
  }

  none
}

// Returns none unless, in every clay, the bowl can be made and fits together with the others.
fn Chosen.with_bowl(
  self,
  studio: Studio,
  form: Form,
  nest: Nest,
  side: Side,
  wanted: Capacity,
) -> Chosen? {
  capacities = side.joined(@capacities, wanted)
  var stacks = List<Stack>()
  for stack in @stacks {
    bowls = side.joined(stack.bowls, try bowl_for(studio, form, stack.clay, wanted))
    if misfit_in(studio, nest, bowls, capacities) is not none { return none }
    stacks.push(Stack { clay: stack.clay, bowls })
  }

  Chosen { capacities, stacks }
}

fn Side.is_beyond(self, wanted: Capacity, so_far: [Capacity]) -> Bool {
  match self {
    :inside => wanted < so_far[so_far.size - 1]
    :outside => wanted > so_far[0]
  }
}

fn Side.joined<T: Copy>(self, so_far: [T], take added: T) -> List<T> {
  var items = copy so_far
  items.insert(if self is :inside { items.size } else { 0 }, added)
  items
}

// Returns none if the bowl can't be made.
fn bowl_for(studio: Studio, form: Form, clay: Clay, wanted: Capacity) -> Bowl? {
  Bowl.of(form, sized(studio, form, clay, wanted)) catch Mistake(_) { none }
}

// Says why the bowls don't fit together, or returns none if they do.
fn misfit_in(studio: Studio, nest: Nest, bowls: [Bowl], capacities: [Capacity]) -> Text? {
  names = capacities.map(wanted => "the {wanted.text().without_trailing_zeros()} ml bowl")
  if nesting.judge(bowls, studio.nesting_gap_mm.units).fault(names) is some(why) { return why }

  limit = try nest.above_rim_mm
  high = try nesting.high_rim(bowls, limit.units)

  // To the nearest millimeter, a near miss would seem to be within the limit.
  rise = ExactMm.units(high.rise).text().without_trailing_zeros()
  allowed = limit.text().without_trailing_zeros()
  "the rim of {names[high.inner]} stands {rise} mm above that of {names[high.inner - 1]}, and above_rim_mm is {allowed}"
}

type ExactMm = Decimal(3)

// Writes capacities so that they can be copied into the studio's file.
pub fn in_words(capacities: [Capacity]) -> Text {
  "{capacities.map(each => each.text().without_trailing_zeros()).join(", ")} ml"
}
