// Turns a studio's forms into numbered pieces, in a set for each form and clay.
import ./clay { Clay }
import ./closing
import ./form { Capacity, Form }
import ./lid { Lid }
import ./making { sized }
import ./nesting { Bowl, Verdict }
import ./pot { Pot }
import ./search
import ./sizing
import ./studio { Mistake, Studio }
import ./wording

pub data Piece { number: Int, wanted: Capacity, pot: Pot, lid: Lid? = none }

// One form in one clay, from its largest piece to its smallest. Only a set of several bowls has a
// verdict on nesting.
pub data PotSet { form: Form, clay: Clay, pieces: List<Piece>, verdict: Verdict? }

// A jar has a lid that fits this very pot, and nothing else has one.
spec fn is_right_lid(lid: Lid?, form: Form, pot: Pot) -> Bool {
  opaque

  own = lid else return form.kind is not :jar
  form.kind is :jar
    and own.is_drawn_for(pot, form)
    and own.goes_into(pot, form)
    and own.covers(pot, form)
    and own.stays_on(pot, form)
}

// Found or listed, the piece is the pot that its own capacity gives.
spec fn is_sized_alone(piece: Piece, studio: Studio, form: Form, clay: Clay) -> Bool {
  sized(studio, form, clay, piece.wanted) returns pot and pot == piece.pot
}

// The piece is in the set's clay, is drawn to whole gauges, has no neck that's too narrow, and
// holds its own capacity within the studio's tolerance.
spec fn is_right_piece(piece: Piece, studio: Studio, form: Form, clay: Clay) -> Bool {
  piece.pot.clay == clay
    and is_sized_alone(piece, studio, form, clay)
    and sizing.is_to_capacity(piece.pot, form, piece.wanted, studio.tolerance_percent.units)
    and sizing.is_to_gauge(piece.pot.rib)
    and closing.is_open_at_neck(piece.pot, form)
    and is_right_lid(piece.lid, form, piece.pot)
}

// Every set of several bowls is judged, as these very pots and by the studio's gap.
spec fn is_right_verdict(verdict: Verdict?, studio: Studio, form: Form, pieces: [Piece]) -> Bool {
  (verdict is not none) == (form.kind is :bowl and pieces.size >= 2)
    and if verdict is some(given) {
      given.is_true_of(bowls_of(form, pieces), studio.nesting_gap_mm.units)
    } else {
      true
    }
}

// A set has one piece for each capacity that its form lists, and for each that's to be found.
pub spec fn is_right_set(set: PotSet, studio: Studio) -> Bool {
  opaque

  search.is_right_choice(set.pieces.map(piece => piece.wanted), studio, set.form)
    and (every piece in set.pieces { is_right_piece(piece, studio, set.form, set.clay) })
    and is_right_verdict(set.verdict, studio, set.form, set.pieces)
}

// A set whose form has `nest` is called a nesting set, and its own pots keep any limit on rims.
spec fn is_nested_as_asked(set: PotSet, studio: Studio) -> Bool {
  opaque

  nest = set.form.nest else return true
  set.verdict is some(:nests(_))
    and search.is_as_asked(bowls_of(set.form, set.pieces), studio, nest)
}

spec fn is_asked_for(form: Form, clay: Clay, studio: Studio) -> Bool {
  studio.forms.has(form) and studio.clays.has(clay)
}

pub fn plan(studio: Studio) -> List<PotSet> {
  claim if succeeds {
    every set in result { is_right_set(set, studio) }
  }

  claim if succeeds {
    every set in result { is_nested_as_asked(set, studio) }
  }

  // Each set is of one of the studio's forms and clays, and there's one for each clay of each form.
  claim if succeeds {
    every set in result { is_asked_for(set.form, set.clay, studio) }
  }

  claim if succeeds { result.size == studio.forms.sum(form => form.clays.size) }

  var sets = List<PotSet>(), number = 0
  for form in studio.forms {
    invariant every set in sets {
      is_right_set(set, studio)
        and is_nested_as_asked(set, studio)
        and is_asked_for(set.form, set.clay, studio)
    }

    capacities = search.capacities_of(studio, form)
    for clay in studio.clays_for(form) {
      sets.push(make_set(studio, form, clay, capacities, number + 1))
      number += capacities.size
    }
  }

  sets
}

fn make_set(
  studio: Studio,
  form: Form,
  clay: Clay,
  capacities: [Capacity],
  first_number: Int,
) -> PotSet {
  proved require search.is_right_choice(capacities, studio, form)
  proved require studio.clays_for(form) returns clays and clays.has(clay)

  claim if succeeds {
    identical(result.form, form) and identical(result.clay, clay) and is_right_set(result, studio)
  }

  claim if succeeds { is_nested_as_asked(result, studio) }

  var pieces = List<Piece>()
  for at, wanted in capacities {
    invariant pieces.map(piece => piece.wanted) == capacities[..at]
    invariant every piece in pieces { is_right_piece(piece, studio, form, clay) }

    pot = sized(studio, form, clay, wanted)
    pieces.push(Piece { number: first_number + at, wanted, lid: lid_for(form, pot, wanted), pot })
  }

  verdict = verdict_on(studio, form, pieces)
  prove if form.nest is some(nest) {
    pieces.size >= 2 and search.is_as_asked(bowls_of(form, pieces), studio, nest)
  } by {
    prove pieces.size >= 2
    prove bowls_of(form, pieces) returns _
    prove every at, piece in pieces {
      if search.bowl_for(studio, form, clay, piece.wanted) is some(made) {
        made == bowls_of(form, pieces)[at]
      }
    }

    search.fits_as_asked(bowls_of(form, pieces), studio, form, clay, capacities)
  }

  PotSet { form, clay, verdict, pieces }
}

fn verdict_on(studio: Studio, form: Form, pieces: [Piece]) -> Verdict? {
  claim is_right_verdict(result, studio, form, pieces)

  if form.kind is not :bowl or pieces.size < 2 { return none }
  nesting.judge(bowls_of(form, pieces), studio.nesting_gap_mm.units)
}

fn bowls_of(form: Form, pieces: [Piece]) -> List<Bowl> {
  claim result.size == pieces.size
  claim every at, piece in pieces { result[at] == Bowl.of(form, piece.pot) }

  pieces.map(piece => Bowl.of(form, piece.pot))
}

fn lid_for(form: Form, pot: Pot, wanted: Capacity) -> Lid? {
  claim if succeeds { is_right_lid(result, form, pot) }

  if form.kind is not :jar { return none }
  lid.fit(form, pot) catch misfit {
    jar = wording.piece_name(form, pot.clay, wanted)
    fail Mistake { message: wording.lid_refusal(jar, misfit) }
  }
}

pub fn PotSet.title(self) -> Text { wording.set_name(@form, @clay) }

// Returns the lines that go under a set's title.
pub fn PotSet.notes(self) -> List<Text> {
  // The words are chosen by this set's own verdict.
  claim (any note in result { note.starts_with("A nesting set") }) == (@verdict is some(:nests(_)))

  var notes = List<Text>()
  numbers = @pieces.map(piece => piece.number)
  if wording.nesting_note(@verdict, numbers) is some(note) { notes.push(note) }
  if @form.nest is not none {
    found = @pieces.map(piece => piece.wanted).filter(wanted => not @form.capacities_ml.has(wanted))
    notes.push(wording.found_note(found))
  }

  notes
}
