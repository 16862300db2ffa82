// Reads the JSON file in which the master describes the studio's work.
import json { Json }
import scan
import unicode
import ./clay { Clay }
import ./form { Form, most_steps }
import ./units { Percent, figure }
import ./weighing { ScaleStep, Weighing }

pub type Tolerance = Percent where 0.01 <= it <= 50
pub type Waste = Percent where 0 <= it <= 500
pub type Gap = Decimal(3) where 0.1 <= it <= 100
pub type Forms = List<Form> where it.size > 0, "needs at least one form"

pub data Studio {
  clays: List<Clay>,
  forms: Forms,
  tolerance_percent: Tolerance = 2,
  waste_percent: Waste = 20,  // Clay that's lost as slurry and trimmings, on top of the pot's own.
  scale_step_g: ScaleStep = 1,
  nesting_gap_mm: Gap = 1,
}

Studio is Json

// Something in the file that the master has to correct.
pub data Mistake { message: Text }

pub fn read(text: Str) -> Studio {
  studio = json.decode_strict<Studio>(text) catch e { fail Mistake { message: describe(e, text) } }
  refuse_repeats("clay", studio.clays.map(clay => clay.name))
  refuse_repeats("form", studio.forms.map(form => form.name))
  for form in studio.forms {
    refuse_repeats_in(form)
    refuse_small_step(form)
  }

  studio
}

pub fn Studio.weighing(self) -> Weighing {
  claim result.waste == @waste_percent.units and result.step == @scale_step_g

  Weighing { waste: @waste_percent.units, step: @scale_step_g }
}

// Returns the clays that a form is made in, in the form's order.
pub fn Studio.clays_for(self, form: Form) -> List<Clay> {
  claim if succeeds {
    result.size == form.clays.size and every at, clay in result {
      @clays.has(clay) and unicode.name_key(clay.name) == unicode.name_key(form.clays[at])
    }
  }

  form.clays.map(name => {
    key = unicode.name_key(name)
    @clays.first_where(clay => unicode.name_key(clay.name) == key)
      else fail Mistake { message: "{form.name}: no clay is named \"{name}\"" }
  })
}

fn describe(problem: json.Error, text: Str) -> Text {
  message = "{problem}"
  offset = problem.offset else return message
  place = "line {scan.position(text, offset).line}"
  if message.contains(place) { message } else { "{place}: {message}" }
}

fn refuse_repeats(noun: Str, names: [Text]) {
  var seen = Set<Text>()
  for name in names {
    if not seen.add(unicode.name_key(name)) {
      fail Mistake { message: "more than one {noun} is named \"{name}\"" }
    }
  }
}

fn refuse_repeats_in(form: Form) {
  if Set.of(form.clays.map(name => unicode.name_key(name))).size < form.clays.size {
    fail Mistake { message: "{form.name}: a clay is listed twice" }
  }

  if Set.of(form.capacities_ml.map(capacity => capacity.units)).size < form.capacities_ml.size {
    fail Mistake { message: "{form.name}: a capacity is listed twice" }
  }
}

fn refuse_small_step(form: Form) {
  nest = form.nest else return
  listed = form.capacities_ml.first_where(each => each.units > most_steps * nest.step()) else return
  size = figure(listed)
  fail Mistake {
    message: "{form.name}: {size} ml is more than {most_steps.with_commas()} steps of {nest.step_ml} ml: raise step_ml",
  }
}
