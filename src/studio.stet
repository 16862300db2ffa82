// Reads the JSON file in which the master describes the studio's work.
import json { Json }
import scan
import unicode
import ./clay { Clay }

pub data Studio { clays: List<Clay> }

Studio is Json

// Something in the file that the master has to correct.
pub data Mistake { message: Text }

pub fn read(text: Str) -> Studio {
  studio = json.decode_strict<Studio>(text) catch e { fail Mistake { message: describe(e, text) } }
  refuse_repeats("clay", studio.clays.map(clay => clay.name))
  studio
}

fn describe(problem: json.Error, text: Str) -> Text {
  offset = problem.offset else return "{problem}"
  "line {scan.position(text, offset).line}: {problem}"
}

fn refuse_repeats(noun: Str, names: [Text]) {
  var seen = Set<Text>()
  for name in names {
    if not seen.add(unicode.name_key(name)) {
      fail Mistake { message: "more than one {noun} is named \"{name}\"" }
    }
  }
}
