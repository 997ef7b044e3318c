// Runs the command on a job, reads back all that it prints, and checks that against the model.
import json
import server/scenarios { run_command }
import ../drawing { Frame }
import ../geometry { Layer, Offset, Rect }
import ../job { Job, Thousandths, Way }
import ../laying
import ../main { expect_refusal, with_tool }
import ../model { decimal }
import ../search
import ../summary { Summary }

fn arguments(job: Job) -> Text {
  carton = job.carton
  pallet = job.pallet
  var words: List<Text> = [
    "--carton {decimal(carton.length)}x{decimal(carton.width)}x{decimal(carton.height)}",
    "--weight {decimal(carton.weight)} --crush {decimal(carton.crush_limit)}",
    "--pallet {decimal(pallet.length)}x{decimal(pallet.width)}",
    "--max-height {decimal(pallet.height_limit)} --deck-height {decimal(pallet.deck_height)}",
    "--max-weight {decimal(pallet.weight_limit)} --pallet-weight {decimal(pallet.weight)}",
    "--overhang {decimal(job.overhang)} --support {decimal(job.min_support)}",
  ]
  if carton.side_crush_limit is some(limit) { words.push("--side-crush {decimal(limit)}") }
  if carton.end_crush_limit is some(limit) { words.push("--end-crush {decimal(limit)}") }
  words.join(" ")
}

fn listed_ways(printed: Summary) -> List<Way> {
  printed.layer_ways else printed.layer_counts.map(_ => Way.upright)
}

fn way_words(printed: Summary, way: Way) -> Text {
  if printed.layer_ways is none {
    ""
  } else if way == :upright {
    ", upright"
  } else {
    ", on {way.name}"
  }
}

fn listed_layers(printed: Summary) -> List<Layer> {
  var layers = List.filled(printed.layer_counts.size, List<Rect>())
  for carton in printed.cartons {
    layers[carton.layer - 1].push(Rect {
      x: carton.x.units,
      y: carton.y.units,
      length: carton.size_x.units,
      width: carton.size_y.units,
    })
  }

  layers
}

fn listed_offset(x: Thousandths?, y: Thousandths?) -> Offset? {
  Offset { x: try x?.units, y: try y?.units }
}

// Works out every figure again from the printed positions.
fn check_figures(job: Job, printed: Summary) {
  layers = listed_layers(printed)
  jobs = model.layer_jobs(job, listed_ways(printed))
  has_option = job.carton.side_crush_limit is not none or job.carton.end_crush_limit is not none
  expect (printed.layer_ways is not none) == has_option
  expect (printed.upright_count is not none) == has_option
  expect printed.count == printed.cartons.size
  expect printed.layer_counts == layers.map(layer => Int(layer.size))
  expect printed.height.units == job.pallet.deck_height + jobs.sum(own => own.carton.height)
  expect printed.weight.units == job.pallet.weight + printed.count * job.carton.weight

  loads = model.printed_loads(job, layers)
  var row = 0
  for level, layer in layers {
    for base in layer {
      carton = printed.cartons[row]
      (least_load, most_load) = loads[row]
      expect carton.layer == level + 1
      expect carton.z.units == job.pallet.deck_height + jobs[..level].sum(own => own.carton.height)
      expect if has_option {
        carton.size_z?.units == jobs[level].carton.height
      } else {
        carton.size_z is none
      }

      expect carton.support_percent.units == model.support_share(job, layers, level, base)
      expect least_load <= carton.load.units <= most_load
      row += 1
    }
  }
}

fn check_overview(job: Job, printed: Summary, overview: Str) {
  layers = listed_layers(printed)
  overhang = model.most_overhang(job, layers)
  support = printed.cartons.map(carton => carton.support_percent.units).sorted()[0]
  ways = listed_ways(printed)
  var last_lines = List<Text>()
  for way in [Way.upright, :side, :end] {
    cartons = printed.cartons.filter(carton => ways[carton.layer - 1] == way)
    load = cartons.map(carton => carton.load.units).max() else continue
    limit = decimal(model.layer_jobs(job, [way])[0].carton.crush_limit)
    last_lines.push("Greatest load  {decimal(load)} (crush limit {limit}{way_words(printed, way)})")
  }

  if printed.upright_count is some(count) { last_lines.push("Upright only   {count}") }
  if listed_offset(printed.moved_x, printed.moved_y) is some(moved) {
    off = model.off_center(job, layers)
    last_lines.push(
      "Off center     x {decimal(off.x)}, y {decimal(off.y)} "
        + "(moved x {decimal(moved.x)}, y {decimal(moved.y)})"
    )
  }

  counts = "{model.amount(printed.count, "carton")} in {model.amount(layers.size, "layer")}"
  expect overview == """
    {counts} (the best plain grid holds {printed.plain_grid_count})

    Height         {decimal(printed.height.units)} (limit {decimal(job.pallet.height_limit)})
    Weight         {decimal(printed.weight.units)} (limit {decimal(job.pallet.weight_limit)})
    Most overhang  {decimal(overhang)} (limit {decimal(job.overhang)})
    Least support  {decimal(support)}% (required {decimal(job.min_support)}%)
    {last_lines.join("\n")}
    """
}

// Reads a list such as "1-3, 5".
fn layer_numbers(list: Str) -> List<Int> {
  list.split(',').list().flat_map(run => {
    ends = run.trim().split('-').map(end => end.to_int() else panic("{run} isn't a range"))
    List.filled_by(ends[ends.size - 1] - ends[0] + 1, at => ends[0] + at)
  })
}

// Each layer has to be named once, above its own picture. drawing.tests reads the pictures.
fn check_drawings(job: Job, printed: Summary, drawings: Str) {
  layers = listed_layers(printed)
  ways = listed_ways(printed)
  frame = Frame.around(job, layers)
  sections = drawings.split_text("Layer")
  var named = List<Int>()
  for section in sections[1..] {
    (heading, picture) = section.cut('\n')
    (list, count) = heading.trim_prefix("s").cut(':')
    for number in layer_numbers(list) {
      layer = layers[number - 1]
      expect count == " {model.amount(layer.size, "carton")}{way_words(printed, ways[number - 1])}"
      expect picture == "{frame.draw(layer)}\n"
      named.push(number)
    }
  }

  expect named.sorted() == List.filled_by(layers.size, level => level + 1)
  expect sections.size - 1 == Set.of(List.filled_by(layers.size, at => (layers[at], ways[at]))).size
}

fn check_table(printed: Summary, table: Str) {
  lines = table.lines()
  expect lines.size == printed.cartons.size + 1
  sizes = if printed.layer_ways is none { "size x size y" } else { "size x size y size z" }
  expect lines[0].words().list().join(" ") == "carton layer x y z {sizes} support % load"
  for at, carton in printed.cartons {
    var amounts = [
      carton.x,
      carton.y,
      carton.z,
      carton.size_x,
      carton.size_y,
      carton.support_percent,
      carton.load,
    ].map(amount => decimal(amount.units))
    if carton.size_z is some(size) { amounts.insert(5, decimal(size.units)) }
    expect lines[at + 1].words().list().join(" ") == "{at + 1} {carton.layer} {amounts.join(" ")}"
    expect lines[at + 1].size == lines[0].size
  }
}

// Checks the JSON against the model, and then the report against the JSON.
pub fn check_output(job: Job, centers: Bool = false) {
  command = arguments(job) + if centers { " --center" } else { "" }
  with_tool(() => {
    ran = run_command("{command} --json")
    reported = run_command(command)
    if 0 < job.min_support <= 1000 {
      for each_run in [ran, reported] { expect_refusal(each_run, ["--support", "percentage"]) }
      return
    }

    if job.carton.end_crush_limit is not none and job.carton.length == job.carton.width {
      for each_run in [ran, reported] { expect_refusal(each_run, ["--end-crush"]) }
      return
    }

    jobs = Way.all.filter_map(way => model.retyped(job, way))
    grid_count = jobs.map(own => model.best_grid_count(own)).sorted().reversed()[0]
    expect ran.exit_code == if grid_count == 0 { 1 } else { 0 }
    expect reported.exit_code == ran.exit_code
    if grid_count == 0 { return }

    printed = json.decode<Summary>(ran.stdout) catch e { panic("{e}") }
    layers = listed_layers(printed)
    upright = search.best_upright_load(jobs[0])
    if printed.upright_count is some(count) { expect count == upright.count() }
    found = if printed.upright_count is none { upright } else { laying.best_answer(job).load }
    expect listed_ways(printed) == found.ways
    moved = listed_offset(printed.moved_x, printed.moved_y)
    off_center = listed_offset(printed.off_center_x, printed.off_center_y)
    if centers {
      slide = moved else panic("the slide isn't given")
      model.check_slide(job, found.layers, found.ways, slide, layers)
      expect off_center == model.off_center(job, layers)
    } else {
      expect layers == found.layers and moved is none and off_center is none
    }

    expect model.is_valid_with_ways(job, layers, listed_ways(printed))
    expect printed.count >= grid_count and printed.plain_grid_count == grid_count
    check_figures(job, printed)

    text = reported.stdout
    drawings_start = text.find_bytes("\n\nLayer") else panic("no layer is described")
    table_start = text.find_bytes("carton  layer") else panic("there's no table")
    check_overview(job, printed, text[..drawings_start])
    check_drawings(job, printed, text[drawings_start..table_start])
    check_table(printed, text[table_start..])
  })
}
