// Finds the capacities of bowls that nest with the ones that a form lists.
import ./clay { Clay }
import ./form { Capacity, Form, Nest }
import ./making { sized }
import ./nesting { Bowl }
import ./studio { Mistake, Studio }

// The bowls so far in one clay, from the largest. They're kept because sizing one is slow.
data Stack { clay: Clay, bowls: List<Bowl> }

// Returns the capacities of a form's sets, from the largest.
pub fn capacities_of(studio: Studio, form: Form) -> List<Capacity> {
  listed = form.capacities_ml.sorted_by(capacity => -capacity.units)
  nest = form.nest else return listed

  // A bowl that can't be made in any of the clays is reported before a misfit in the first.
  stacks = studio.clays_for(form).map(clay => Stack {
    clay,
    bowls: listed.map(wanted => Bowl.of(form, sized(studio, form, clay, wanted))),
  })

  for stack in stacks {
    if misfit_in(studio, nest, stack.bowls, listed) is some(why) {
      fail Mistake {
        message: "{form.name} in {stack.clay.name}: the listed bowls don't fit together: {why}",
      }
    }
  }

  listed
}

// Says why the bowls don't fit together, or returns none if they do.
fn misfit_in(studio: Studio, nest: Nest, bowls: [Bowl], capacities: [Capacity]) -> Text? {
  names = capacities.map(wanted => "the {wanted.text().without_trailing_zeros()} ml bowl")
  if nesting.judge(bowls, studio.nesting_gap_mm.units).fault(names) is some(why) { return why }

  limit = try nest.above_rim_mm
  high = try nesting.high_rim(bowls, limit.units)

  // To the nearest millimeter, a near miss would seem to be within the limit.
  rise = ExactMm.units(high.rise).text().without_trailing_zeros()
  allowed = limit.text().without_trailing_zeros()
  "the rim of {names[high.inner]} stands {rise} mm above that of {names[high.inner - 1]}, and above_rim_mm is {allowed}"
}

type ExactMm = Decimal(3)
