// What's printed in the terminal.
import ./card
import ./plan { PotSet }
import ./weighing { Weighing }

pub fn report(sets: [PotSet], weighing: Weighing) -> Text {
  var blocks = List<Text>()
  for set in sets {
    var heading = "== {set.title()} ==\n"
    for note in set.notes() { heading.add("{note}\n") }
    blocks.push(heading)
    for piece in set.pieces {
      blocks.push(card.for_piece(set.form, piece, weighing).plain_text())
      if piece.lid is some(lid) {
        blocks.push(card.for_lid(set.form, piece, lid, weighing).plain_text())
      }
    }
  }

  blocks.join("\n")
}
