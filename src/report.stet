// The report for people to read.
import ./drawing { Frame }
import ./geometry { Layer }
import ./inspection { Load }
import ./job { Job, Thousandths, Way, number }
import ./laying { Answer }
import ./summary { Placement, Summary, summarize }

pub fn text(answer: Answer) -> Text {
  load = answer.load
  facts = summarize(answer)
  overview(load, facts) + "\n" + drawings(load) + position_table(load.job, facts.cartons)
}

// Says why the search found no place for even one carton.
pub fn why_empty(job: Job) -> Str {
  ways = job.allowed_ways()
  too_tall = ways.count(way => job.retyped(way).layers_by_height() == 0)
  if too_tall == ways.size {
    "one carton is over the height limit"
  } else if job.cartons_by_weight() == 0 {
    "one carton is over the weight limit"
  } else if too_tall == 0 {
    "the deck is too small for one carton, with this overhang and support"
  } else {
    "in each allowed way up, one carton is either too tall, or too large for the deck with this overhang and support"
  }
}

fn overview(load: Load, facts: Summary) -> Text {
  job = load.job
  overhang = geometry.most_overhang(job, load.layers)
  least_support = facts.least_support()
  cartons = counted(facts.count, "carton")
  layers = counted(load.layers.size, "layer")
  """
    {cartons} in {layers} (the best plain grid holds {facts.plain_grid_count})

    Height         {number(facts.height.units)} (limit {number(job.pallet.height_limit)})
    Weight         {number(facts.weight.units)} (limit {number(job.pallet.weight_limit)})
    Most overhang  {number(overhang)} (limit {number(job.overhang)})
    Least support  {number(least_support.units)}% (required {number(job.min_support)}%)
    {load_lines(load, facts)}{center_line(facts) else ""}
    """
}

fn load_lines(load: Load, facts: Summary) -> Text {
  var lines = ""
  for way in Way.all {
    if not load.ways.has(way) { continue }
    greatest = number(facts.greatest_load(load.ways, way).units)
    limit = number(load.job.retyped(way).carton.crush_limit)
    lines.add("Greatest load  {greatest} (crush limit {limit}{way_suffix(load.job, way)})\n")
  }

  if facts.upright_count is some(count) { lines.add("Upright only   {count}\n") }
  lines
}

fn center_line(facts: Summary) -> Text? {
  off_center = along_axes(try facts.off_center_x, try facts.off_center_y)
  moved = along_axes(try facts.moved_x, try facts.moved_y)
  "Off center     {off_center} (moved {moved})\n"
}

fn along_axes(x: Thousandths, y: Thousandths) -> Text { "x {number(x.units)}, y {number(y.units)}" }

fn way_suffix(job: Job, way: Way) -> Text {
  if job.allows_laying() { ", {way.label}" } else { "" }
}

// Unlike `with_noun`, this writes no comma, which is the decimal mark for many readers.
fn counted(count: Int, noun: Str) -> Text { "{count} {noun}{if count == 1 { "" } else { "s" }}" }

// Describes each different layer once.
fn drawings(load: Load) -> Text {
  var places = Map<(Layer, Way), List<Int>>()
  for level, layer in load.layers {
    places.get_or_insert((layer, load.ways[level]), []).push(level + 1)
  }

  frame = Frame.around(load.job, load.layers)
  var lines = ""
  for (layer, way), numbers in places {
    label = if numbers.size == 1 { "Layer" } else { "Layers" }
    lines.add(
      "{label} {ranges(numbers)}: {counted(layer.size, "carton")}{way_suffix(load.job, way)}"
    )
    lines.add(
      if frame.can_draw(layer) { "\n{frame.draw(layer)}\n" } else { ", too small to draw\n\n" }
    )
  }

  lines
}

// Lists rising numbers, with a dash for each run.
fn ranges(numbers: [Int]) -> Text {
  var runs = List<Text>(), first = 0
  for at, last in numbers {
    if numbers.get(at + 1) == last + 1 { continue }
    runs.push(if at == first { "{last}" } else { "{numbers[first]}-{last}" })
    first = at + 1
  }

  runs.join(", ")
}

expect ranges([1, 2, 3, 5, 7, 8]) == "1-3, 5, 7-8"

const all_headings: List<Text> = [
  "carton", "layer", "x", "y", "z", "size x", "size y", "size z", "support %", "load",
]

fn cells(at: Int, carton: Placement) -> List<Text> {
  var row: List<Text> = ["{at + 1}", "{carton.layer}"]
  for amount in [carton.x, carton.y, carton.z, carton.size_x, carton.size_y] {
    row.push(number(amount.units))
  }

  if carton.size_z is some(height) { row.push(number(height.units)) }
  for amount in [carton.support_percent, carton.load] { row.push(number(amount.units)) }
  row
}

fn table_line(row: [Text], widths: [Int]) -> Text {
  List.filled_by(row.size, column => row[column].pad_start(widths[column])).join("  ") + "\n"
}

// The cells are made twice, since keeping a million rows of them takes far more memory.
fn position_table(job: Job, cartons: [Placement]) -> Text {
  headings = all_headings.filter(heading => heading != "size z" or job.allows_laying())
  var widths = headings.map(heading => Int(heading.size))
  for at, carton in cartons {
    for column, cell in cells(at, carton) { widths[column] = max(widths[column], cell.size) }
  }

  var lines = table_line(headings, widths)
  for at, carton in cartons { lines.add(table_line(cells(at, carton), widths)) }
  lines
}
