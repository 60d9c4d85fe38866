// The tables on the ink sheet. They list only the timbers that pass.
import fields
import extra/data_table
import ../drawing/wording
import ../rules/blank { End }
import ../rules/checks { Judgment, Verdict }
import ../rules/grain { Face }
import ../rules/ink { Unit }
import ../state/workshop

data LineRow { numbers: Text, left: Text, right: Text, upper: Text, lower: Text }
pub LineRow is fields.Fields

fn line_row(judged: Judgment, end: End, unit: Unit) -> LineRow {
  edges = ink.lines(judged.row.sawn, end)
  LineRow {
    numbers: wording.listed(judged.passing()),
    left: unit.sideways(edges.left),
    right: unit.sideways(edges.right),
    upper: unit.upward(edges.upper),
    lower: unit.upward(edges.lower),
  }
}

pub view LineTable(end: End, unit: Unit) {
  live rows = workshop.tally.inked()
    .sorted_by(judged => judged.passing().sorted())
    .map(judged => line_row(judged, end, unit))
  live columns = fixed_columns([
    ("numbers", "No."), ("left", "Left edge"), ("right", "Right edge"), ("upper", "Upper edge"),
    ("lower", "Lower edge"),
  ])
  live table = data_table.table(@rows, row => row.numbers, @columns, is_paged: false)

  <data_table.Table
    table={@table}
    label="Ink lines on the {end.label.lower_ascii()}"
    empty="No timber passes yet."
    cards={false}
  />
}

data CutRow {
  number: Int,
  name: Text,
  finished: Text,
  blank: Text,
  sawn: Text,
  crosscuts: Text,
  faces: Text,
}

pub CutRow is fields.Fields

// A blank goes by the numbers that are inked on it.
fn cut_row(judged: Judgment, verdict: Verdict, unit: Unit) -> CutRow? {
  timber = verdict.timber
  (design, place, cut) = (timber.design, try timber.place, try verdict.cut)
  piece = design.finished_at(place)
  section = "{unit.show(design.sawn_width())} × {unit.show(design.sawn_thickness())}"
  way = if place.is_turned { ", turned" } else { "" }
  CutRow {
    number: timber.number,
    name: design.name,
    finished: [design.width, design.thickness, design.length]
      .map(size => unit.show(size))
      .join(" × "),
    blank: wording.listed(judged.passing()),
    sawn: if judged.row.is_larger_than(timber) { "resaw to {section}{way}" } else { section },
    crosscuts: "{unit.show(cut.from)} and {unit.show(cut.to)}",
    faces: Face.all.map(face => "{grain.grain_on(workshop.growth, piece, face).name}").join(", "),
  }
}

pub view CutTable(unit: Unit) {
  live rows = workshop.tally.blanks
    .flat_map(judged => judged.verdicts.filter_map(verdict => cut_row(judged, verdict, unit)))
    .sorted_by(row => row.number)
  live columns = fixed_columns([
    ("number", "No."),
    ("name", "Timber"),
    ("finished", "Finished"),
    ("blank", "From blank"),
    ("sawn", "Sawn"),
    ("crosscuts", "Crosscuts, from the butt"),
    ("faces", "Grain: upper, B, lower, A"),
  ])

  live table = data_table.table(@rows, row => "{row.number}", @columns, is_paged: false)

  <data_table.Table table={@table} label="Cutting list" empty="No timber passes yet."/>
}

// The tables stay in the order of their numbers, so that they can be read side by side.
fn fixed_columns(labels: [(Str, Str)]) -> List<data_table.Column> {
  labels.map(((field, label)) => data_table.column(field, label, sortable: false))
}
