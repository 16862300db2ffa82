// The page to print, with every piece's card and templates.
import markup
import ./card { Card, for_lid, for_piece, headings }
import ./form { Form }
import ./plan { Piece, PotSet }
import ./pot { Pot }
import ./template { Cut }
import ./weighing { Weighing }

const style: Html = embed "booklet_style.html"

pub fn booklet(sets: [PotSet], weighing: Weighing) -> Html {
  sections = sets.map(set => section(set, weighing))
  """
    <!doctype html>
    <html lang="en">
    <head><meta charset="utf-8"><title>Wet size templates</title>{style}</head>
    <body>
    <h1>Wet size templates</h1>
    <p>Print at 100%, and not "fit to page". Then measure the grid, across and down: ten squares are 100 mm.
    Cut along the middle of each bold line, which is the edge that meets the clay.
    Where a template is in parts, lay the edge of each on the dashed line of the one before.</p>
    {sections}
    </body>
    </html>

    """
}

fn section(set: PotSet, weighing: Weighing) -> Html {
  notes: List<Html> = set.notes().map(note => "<p>{note}</p>")
  pieces = set.pieces.map(piece => piece_html(set.form, piece, weighing))
  "<section><h2>{set.title()}</h2>{notes}\n{pieces}</section>\n"
}

fn piece_html(form: Form, piece: Piece, weighing: Weighing) -> Html {
  label = "No. {piece.number}"
  var html = card_html(for_piece(form, piece, weighing))
  html.add(figures(label, piece.pot, :wet_inside))

  // A jar's rib may not pass its mouth, so it's checked from the outside too.
  if form.kind is :jar { html.add(figures(label, piece.pot, :wet_outside)) }
  html.add(figures(label, piece.pot, :trimming_outside))

  if piece.lid is some(lid) {
    html.add(card_html(for_lid(form, piece, lid, weighing)))
    html.add(figures("{label} lid", lid.pot, :wet_inside))
    html.add(figures("{label} lid", lid.pot, :trimming_outside))
  }

  "<div>{html}</div>\n"
}

fn card_html(shown: Card) -> Html {
  notes: List<Html> = shown.notes.map(note => "<p>{note}</p>")
  names: List<Html> = headings.map(name => "<th>{name}</th>")
  rows: List<Html> = shown.rows.map(row => {
    cells: List<Html> = row.cells().map(cell => "<td>{cell}</td>")
    "<tr>{cells}</tr>\n"
  })

  "<div class='card'><h3>{shown.title}</h3>{notes}<table><tr>{names}</tr>\n{rows}</table></div>\n"
}

fn figures(label: Str, pot: Pot, cut: Cut) -> Html {
  parts: List<Html> = template.draw(label, pot, cut)
    .map(part => "<figure><figcaption>{part.caption}</figcaption>{part.svg}</figure>\n")

  Html.join(parts)
}
