// A load sheet as plain text, for the driver to carry.
import unicode
import zone
import ./route { Limit }
import ./sheet { Sheet }
import ./wood_report { SheetWood }

pub fn text_of(id: Str, issued: Sheet) -> Text {
  var sections: List<Text> = ["LOAD SHEET {id}\n", heading(issued), weights(issued)]
  if issued.woods is some(aboard) { sections.push(woods(issued, aboard)) }
  sections.push(bundles(issued))
  sections.join("\n")
}

fn heading(issued: Sheet) -> Text {
  rows: List<List<Text>> = [
    ["Truck", issued.truck],
    ["Roads", issued.roads.join(", ")],
    ["Valid on", issued.days.map(day => "{day}").join(", ")],
    ["Weighed", time_of(issued.weighed_at)],
    ["Cleared", "{time_of(issued.cleared_at)} by {issued.cleared_by}"],
    ["Wood", "{issued.payload_kg} kg, {issued.volume_m3} m³, about {issued.density_kg_m3} kg/m³"],
  ]

  unicode.format_table(rows, [])
}

fn time_of(moment: Moment) -> Text { zone.format("%Y-%m-%d %H:%M:%S UTC", moment) }

fn weights(issued: Sheet) -> Text {
  var rows: List<List<Text>> = [["Axles", "Weight kg", "Limit kg", "Set by"]]
  for group in issued.weights.axle_groups {
    rows.push(weight_row(group.name, group.kg, group.limit))
  }

  rows.push(weight_row("Total", issued.weights.total_kg, issued.weights.total_limit))
  unicode.format_table(rows, [:left, :right, :right])
}

fn weight_row(name: Str, kg: Int, limit: Limit) -> List<Text> {
  [name, "{kg}", "{limit.kg}", limit.set_by]
}

fn woods(issued: Sheet, aboard: [SheetWood]) -> Text {
  var rows: List<List<Text>> = [["Wood", "Weight kg", "m³", "kg/m³", "Piles"]]
  for shown in aboard {
    wood = shown.report.value
    piles = issued.piles.filter(pile => pile.wood_id == wood.wood_id).map(pile => Text(pile.name))
    name = wood.name else "(unnamed)"
    rows.push([name, "{shown.kg}", "{wood.volume_m3}", "{wood.density_kg_m3}", piles.join(", ")])
  }

  unicode.format_table(rows, [:left, :right, :right, :right])
}

fn bundles(issued: Sheet) -> Text {
  var rows: List<List<Text>> = [["Bunk", "Pile", "Logs", "Thick ends"]]
  for bundle in issued.bundles {
    rows.push([bundle.bunk, bundle.pile, "{bundle.logs}", "{bundle.thick_ends}"])
  }

  unicode.format_table(rows, [:left, :left, :right])
}
