// Draws full-size templates as SVG, in parts that fit on A4 or Letter paper. One unit of a drawing
// is a millimeter. x is the distance from the pot's axis, and y runs down from its rim.
import markup
import ./pot { Pot }
import ./profile { Point, Profile }
import ./units { ExactMm, Microns, WholeMm, microns_per_mm }

// A pot is trimmed with its rim on the wheel, so that template can have a heel of card beyond the
// base. Without one, it would taper to nothing at the crown of a lid.
pub table Cut      | title: Str    | heel: WholeMm {
  wet_inside       | "wet inside"  | 0
  wet_outside      | "wet outside" | 0
  trimming_outside | "trimming"    | 6
}

// The part of a drawing that goes on one sheet.
pub data Window { left: WholeMm, top: WholeMm, width: WholeMm, height: WholeMm }

pub data Part { caption: Text, svg: Html }

const grid = 10
const margin = 5
const overlap = 10
const most_width = 180
const most_height = 220

// An outside template has this much card behind its working edge, to hold it by.
const grip = 20

// `label` is written on the template, so it has to be short.
pub fn draw(label: Str, pot: Pot, cut: Cut) -> List<Part> {
  edge = match cut {
    :wet_inside => pot.rib
    :wet_outside => pot.outside(:wet)
    :trimming_outside => pot.trimmed
  }

  // The straight back of an inside template is the pot's axis.
  back = if cut is :wet_inside { 0 } else { edge.widest_radius().ceil_div(microns_per_mm) + grip }
  shape = cutout(label, edge, cut, back)
  area = area_of(edge, back, cut.heel)
  columns = spans(area.width, most_width)
  rows = spans(area.height, most_height)

  var parts = List<Part>()
  for row, down in rows {
    for column, across in columns {
      window = Window {
        left: area.left + across.start,
        top: area.top + down.start,
        width: across.size,
        height: down.size,
      }

      var caption = "{label}, {cut.title}"
      if rows.size * columns.size > 1 {
        caption.add(": row {row + 1} of {rows.size}, column {column + 1} of {columns.size}")
      }

      parts.push(Part { caption, svg: picture(window, area, shape) })
    }
  }

  parts
}

fn area_of(edge: Profile, back: WholeMm, heel: WholeMm) -> Window {
  left = min(edge.narrowest_radius().floor_div(microns_per_mm), back) - margin
  right = max(edge.widest_radius().ceil_div(microns_per_mm), back) + margin
  height = edge.height().ceil_div(microns_per_mm) + heel + 2 * margin
  Window { left, top: -margin, width: right - left, height }
}

data Span { start: WholeMm, size: WholeMm }

// Cuts a length into spans that fit on the paper.
fn spans(length: WholeMm, most: WholeMm) -> List<Span> {
  require length > 0, most > overlap

  // The spans cover the whole length, and each overlaps the one before it.
  claim result.size > 0 and result[0].start == 0
  claim result[result.size - 1].start + result[result.size - 1].size == length
  claim every i in 1..result.size {
    result[i].start == result[i - 1].start + result[i - 1].size - overlap
  }

  claim every span in result { 0 < span.size <= most }

  var found = List<Span>(), start = 0
  while length - start > most {
    found.push(Span { start, size: most })
    start += most - overlap
  }

  found.push(Span { start, size: length - start })
  found
}

fn cutout(label: Str, edge: Profile, cut: Cut, back: WholeMm) -> Html {
  top = edge.height()
  working = edge.points.map(point => "{mm(point.radius)},{mm(top - point.height)}").join(" ")
  bottom = mm(top + cut.heel * microns_per_mm)
  outline = "{working} {back},0 {back},{bottom} {mm(edge.base_radius())},{bottom}"
  (x, anchor) = if cut is :wet_inside { (back + 1, "start") } else { (back - 1, "end") }
  """
    <polygon points="{outline}" fill="#dfeee6" stroke="#555" stroke-width="0.15"/>
    <polyline points="{working}" fill="none" stroke="#000" stroke-width="0.35"/>
    <g font-family="sans-serif" font-size="2.6" text-anchor="{anchor}">
    <text x="{x}" y="3.5">{label}</text><text x="{x}" y="6.5">{cut.title}</text>
    </g>
    """
}

fn picture(window: Window, area: Window, shape: Html) -> Html {
  Window { left, top, width, height } = window
  (right, bottom) = (left + width, top + height)

  var squares = ""
  for x in left.ceil_div(grid) * grid..right by grid { squares.add("M{x},{top}V{bottom}") }
  for y in top.ceil_div(grid) * grid..bottom by grid { squares.add("M{left},{y}H{right}") }

  // The edge of the next part is laid on each dashed line.
  var joins = ""
  if right < area.left + area.width { joins.add("M{right - overlap},{top}V{bottom}") }
  if bottom < area.top + area.height { joins.add("M{left},{bottom - overlap}H{right}") }

  """
    <svg xmlns="http://www.w3.org/2000/svg" width="{width}mm" height="{height}mm" viewBox="{left} {top} {width} {height}">
    {shape}
    <g fill="none" stroke="#8aa" stroke-width="0.1">
    <path d="{squares}"/><rect x="{left}" y="{top}" width="{width}" height="{height}" stroke-width="0.3"/>
    <path d="{joins}" stroke="#000" stroke-width="0.2" stroke-dasharray="2 2"/>
    </g>
    </svg>
    """
}

fn mm(length: Microns) -> Text { ExactMm.units(length).text() }
