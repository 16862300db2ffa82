// Decides whether bowls nest. Each is cut into thin level slices, and each slice is given the worst
// radius that's in it, so no height goes unchecked.
//
// A bowl has two places in the next one, and both are needed:
// - Its lowest seat is the lowest slice in which it might stand. A bowl that stands higher has more
//   room, so the gap is judged there.
// - Its resting height is where it really stops, which resting.stet works out. Rims, going halfway
//   in and a stack's height are judged there, since a lower place would flatter them.
import ./form { Form }
import ./pot { Pot }
import ./resting { Stance, resting_height }
import ./units { Microns }

pub const slice_height: Microns = 20

// A fired and glazed bowl.
pub data Bowl {
  // These give its lowest seat and the gap. Both lists run from the table to the top of the glaze.
  outside: List<Microns>,      // The widest radius in each slice.
  inside: List<Microns>,       // The narrowest radius in each slice, which is 0 in the floor.
  least_foot_radius: Microns,  // A little less than the real one, so that it stops no higher.
  foot_slices: Size,           // How many slices have nothing but the bare foot ring.
  floor_slices: Size,          // How many slices are wholly in the floor and its glaze.

  // These give its resting height, and what's judged there.
  stance: Stance,
  rim_height: Microns,    // From the table to the bare rim.
  glaze_bottom: Microns,  // From the table to the lowest of the body's glaze.
  glaze_top: Microns,     // From the table to the top of the glaze on the rim.
}

pub fn Bowl.of(form: Form, pot: Pot) -> Bowl {
  // The slices leave out no height, of the outside or of the hollow.
  claim result.outside.size * 20 >= pot.outside(:fired).height() + form.glaze()
  claim (result.inside.size - result.floor_slices) * 20 >= pot.inside(:fired).height()

  // Only the foot is let off, and none of it that the body's glaze can reach.
  claim result.foot_slices == 0 or result.foot_slices * 20 + form.glaze() <= form.foot()

  // The rim's height has no glaze in it, and isn't rounded to a slice.
  claim result.rim_height == pot.outside(:fired).height()

  (inside, outside) = (pot.inside(:fired), pot.outside(:fired))
  floor_slices = Size((outside.height() - inside.height() + form.glaze()) / slice_height)

  // The glaze under the body hangs down beside the top of the foot.
  (glaze_bottom, glaze_top) = (max(form.foot() - form.glaze(), 0), outside.height() + form.glaze())

  // With half a slice more, the coat at a slice's middle covers the real one all through the slice.
  half = slice_height / 2
  coat = form.glaze() + half
  Bowl {
    outside: List.filled_by(
      glaze_top.ceil_div(slice_height),
      at => outside.coat_radius(at * slice_height + half, coat, :outward),
    ),
    // The hollow's slices start at the top of the floor's glaze, where a flat base stands.
    inside: List.filled(floor_slices, 0) + List.filled_by(
      inside.height().ceil_div(slice_height),
      at => inside.coat_radius(form.glaze() + at * slice_height + half, coat, :inward),
    ),
    // That thicker coat mustn't stop a foot which would slide on down a steep wall.
    least_foot_radius: outside.base_radius() - slice_height,
    foot_slices: glaze_bottom / slice_height,
    floor_slices,
    stance: Stance.of(form, pot),
    rim_height: outside.height(),
    glaze_bottom,
    glaze_top,
  }
}

// Something of this radius can be lowered into the bowl as far as this slice.
spec fn passes(radius: Int, bowl: Bowl, slice: Int) -> Bool {
  every at, room in bowl.inside {
    if at >= slice { radius <= room }
  }
}

// The small bowl's foot passes every slice of the large one above this one. It stops somewhere in
// this one, or else on the floor below it.
spec fn is_lowest_seat(small: Bowl, large: Bowl, seat: Int) -> Bool {
  seat >= large.floor_slices
    and passes(small.least_foot_radius, large, seat + 1)
    and (seat == large.floor_slices or not passes(small.least_foot_radius, large, seat))
}

// Above its foot, the small bowl keeps this gap at every height, at this seat and on its way in.
spec fn clears(small: Bowl, large: Bowl, seat: Int, gap: Int) -> Bool {
  every at, radius in small.outside {
    if at >= small.foot_slices { passes(radius + gap, large, seat + at) }
  }
}

// Returns, for each slice, the widest radius that can be lowered to it.
fn Bowl.openings(self) -> List<Microns> {
  claim result.size == @inside.size
  claim every at, opening in result {
    passes(opening, self, at) and not passes(opening + 1, self, at)
  }

  var openings = copy @inside
  for at in reverse 1..openings.size { openings[at - 1] = min(openings[at - 1], openings[at]) }
  openings
}

// Returns the lowest slice of the large bowl in which the small one's foot might stand.
fn lowest_seat(small: Bowl, large: Bowl) -> Size {
  claim is_lowest_seat(small, large, result)

  too_narrow = large.inside.find_last_where(room => room < small.least_foot_radius) else 0
  max(too_narrow, large.floor_slices)
}

// Returns the lowest slice above the table at which each bowl might stand, in the one before it.
fn lowest_levels(bowls: [Bowl]) -> List<Size> {
  claim result.size == bowls.size
  claim every i in 1..bowls.size {
    is_lowest_seat(bowls[i], bowls[i - 1], result[i] - result[i - 1])
  }

  claim every i in 0..bowls.size {
    every j in 0..i { result[j] <= result[i] }
  }

  var found = List<Size>()
  for i, bowl in bowls {
    found.push(if i == 0 { 0 } else { found[i - 1] + lowest_seat(bowl, bowls[i - 1]) })
  }

  found
}

// The place where two bowls come closest, measured sideways. `slice` is the smaller bowl's.
pub data Pinch { slice: Size, gap: Microns }

// Returns none if the small bowl's body is all above the large one.
fn pinch(small: Bowl, large: Bowl, seat: Size) -> Pinch? {
  claim if result is some(found) {
    clears(small, large, seat, found.gap) and not clears(small, large, seat, found.gap + 1)
  } else {
    small.foot_slices >= min(small.outside.size, large.inside.size - seat)
  }

  openings = large.openings()
  var closest: Pinch? = none
  for slice in small.foot_slices..min(small.outside.size, openings.size - seat) {
    gap = openings[seat + slice] - small.outside[slice]
    if closest is some(known) and known.gap <= gap { continue }
    closest = Pinch { slice, gap }
  }

  closest
}

// A bowl with more than half of its body above the next one's rim is on that bowl, and not in it.
spec fn is_perched(small: Bowl, large: Bowl) -> Bool {
  above_rim = resting_height(small.stance, large.stance) + small.glaze_top - large.glaze_top
  2 * above_rim > small.glaze_top - small.glaze_bottom
}

fn goes_halfway_in(small: Bowl, large: Bowl) -> Bool {
  claim result == not is_perched(small, large)

  2 * (large.glaze_top - resting_height(small.stance, large.stance))
    >= small.glaze_bottom + small.glaze_top
}

// `inner` and `outer` are positions in the list of bowls.
pub type Verdict =
  | nests(height: Microns)
  | too_close(inner: Size, outer: Size, Pinch)
  | perched(inner: Size)

// With each bowl at its lowest seat in the one before it, every bowl clears every larger one.
spec fn all_clear(bowls: [Bowl], gap: Int) -> Bool {
  lowest = lowest_levels(bowls)
  lowest.size == bowls.size and every inner in 0..bowls.size {
    every outer in 0..inner {
      clears(bowls[inner], bowls[outer], lowest[inner] - lowest[outer], gap)
    }
  }
}

// In a nesting set, every bowl clears every larger one, and is down inside its neighbor.
pub spec fn is_nesting_set(bowls: [Bowl], gap: Int) -> Bool {
  all_clear(bowls, gap) and every i in 1..bowls.size { not is_perched(bowls[i], bowls[i - 1]) }
}

// A set is only turned down for a fault that it has.
pub spec fn Verdict.is_true_of(self, bowls: [Bowl], gap: Int) -> Bool {
  lowest = lowest_levels(bowls)
  lowest.size == bowls.size and match self {
    :nests(_) => is_nesting_set(bowls, gap)
    :too_close(inner, outer, _) => {
      outer < inner < bowls.size
        and not clears(bowls[inner], bowls[outer], lowest[inner] - lowest[outer], gap)
    }
    :perched(inner) => 0 < inner < bowls.size and is_perched(bowls[inner], bowls[inner - 1])
  }
}

// The bowls go from the largest to the smallest.
pub fn judge(bowls: [Bowl], gap: Microns) -> Verdict {
  claim result.is_true_of(bowls, gap)
  claim (result is :nests(_)) == is_nesting_set(bowls, gap)

  lowest = lowest_levels(bowls)
  for inner, bowl in bowls {
    invariant every i in 0..inner {
      every j in 0..i { clears(bowls[i], bowls[j], lowest[i] - lowest[j], gap) }
    }

    if inner > 0 and not goes_halfway_in(bowl, bowls[inner - 1]) { return :perched(inner) }

    for outer in reverse 0..inner {
      if pinch(bowl, bowls[outer], lowest[inner] - lowest[outer]) is some(closest)
          and closest.gap < gap {
        return :too_close(inner, outer, closest)
      }
    }
  }

  :nests(stack_height(bowls))
}

fn stack_height(bowls: [Bowl]) -> Microns {
  var resting = 0, top = 0
  for at, bowl in bowls {
    if at > 0 { resting += resting_height(bowl.stance, bowls[at - 1].stance) }
    top = max(top, resting + bowl.outside.size * slice_height)
  }

  top
}

// With each bowl at its resting height, no rim is more than this above the one before.
pub spec fn keeps_rims(bowls: [Bowl], limit: Int) -> Bool {
  every i in 1..bowls.size {
    resting_height(bowls[i].stance, bowls[i - 1].stance) + bowls[i].rim_height
      <= bowls[i - 1].rim_height + limit
  }
}

// A bowl's position in the list, and how far its bare rim stands above that of the one before it.
pub data HighRim { inner: Size, rise: Microns }

// Returns the first bowl whose rim rises by more than the limit. They go from the largest down.
pub fn high_rim(bowls: [Bowl], limit: Microns) -> HighRim? {
  claim (result is none) == keeps_rims(bowls, limit)

  for inner in 1..bowls.size {
    (small, large) = (bowls[inner], bowls[inner - 1])
    rise = resting_height(small.stance, large.stance) + small.rim_height - large.rim_height
    if rise > limit { return HighRim { inner, rise } }
  }

  none
}
