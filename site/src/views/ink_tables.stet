// The tables on the ink sheet. They list only the timbers that pass.
import fields
import extra/data_table
import ../rules/blank { End }
import ../rules/checks { Verdict }
import ../rules/grain { Face }
import ../rules/ink { Unit }
import ../rules/timbers { Timber }
import ../state/workshop

data LineRow { number: Int, left: Text, right: Text, upper: Text, lower: Text }
pub LineRow is fields.Fields

fn line_row(timber: Timber, end: End, unit: Unit) -> LineRow? {
  edges = ink.lines(try timber.blank(), end)
  LineRow {
    number: timber.number,
    left: unit.sideways(edges.left),
    right: unit.sideways(edges.right),
    upper: unit.upward(edges.upper),
    lower: unit.upward(edges.lower),
  }
}

pub view LineTable(end: End, unit: Unit) {
  live rows = workshop.tally.passed.filter_map(timber => line_row(timber, end, unit))
  live columns = fixed_columns([
    ("number", "No."), ("left", "Left edge"), ("right", "Right edge"), ("upper", "Upper edge"),
    ("lower", "Lower edge"),
  ])
  live table = data_table.table(@rows, row => "{row.number}", @columns, is_paged: false)

  <data_table.Table
    table={@table}
    label="Ink lines on the {end.label.lower_ascii()}"
    empty="No timber passes yet."
    cards={false}
  />
}

data CutRow { number: Int, name: Text, finished: Text, sawn: Text, crosscuts: Text, faces: Text }
pub CutRow is fields.Fields

fn cut_row(verdict: Verdict, unit: Unit) -> CutRow? {
  timber = verdict.timber
  (design, place, cut) = (timber.design, try timber.place, try verdict.cut)
  piece = design.finished_at(place)
  CutRow {
    number: timber.number,
    name: design.name,
    finished: [design.width, design.thickness, design.length]
      .map(size => unit.show(size))
      .join(" × "),
    sawn: "{unit.show(design.sawn_width())} × {unit.show(design.sawn_thickness())}",
    crosscuts: "{unit.show(cut.from)} and {unit.show(cut.to)}",
    faces: Face.all.map(face => "{grain.grain_on(workshop.growth, piece, face).name}").join(", "),
  }
}

pub view CutTable(unit: Unit) {
  live rows = workshop.tally.blanks
    .flat_map(judged => judged.verdicts.filter_map(verdict => cut_row(verdict, unit)))
    .sorted_by(row => row.number)
  live columns = fixed_columns([
    ("number", "No."),
    ("name", "Timber"),
    ("finished", "Finished"),
    ("sawn", "Sawn"),
    ("crosscuts", "Crosscuts, from the butt"),
    ("faces", "Grain: upper, B, lower, A"),
  ])

  live table = data_table.table(@rows, row => "{row.number}", @columns, is_paged: false)

  <data_table.Table table={@table} label="Cutting list" empty="No timber passes yet."/>
}

// The tables stay in the order of their numbers, so that they can be read side by side.
fn fixed_columns(labels: [(Str, Str)]) -> List<data_table.Column> {
  labels.map(((field, label)) => data_table.column(field, label, sortable: false))
}
