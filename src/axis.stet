// The places along one side of a layer where a cut is worth trying. Cartons can always be pushed
// toward one edge, so a cut only needs to fall at a sum of carton sides.
import ./job { Carton }

// With more points than this, only cuts at whole long sides from an edge are tried.
pub const max_fine_points = 400

// How many straight cuts are tried in one piece. Only a very long, narrow layer has more.
const max_straight_cuts = 200

// The points are in order, and the first is 0.
pub type Axis { pub readonly points: List<Int> }

// A cut at `at`, with the positions in `points` of the sizes that it leaves on each side.
pub data StraightCut { at: Int, before: Size, after: Size }

// Two cuts across a span, with the positions in `points` of the five sizes that a pinwheel uses.
pub data CutPair {
  near: Int,
  far: Int,
  to_near: Size,
  to_far: Size,
  from_near: Size,
  from_far: Size,
  between: Size,
}

// `spans` has the sizes of the layers that will be planned, and ends with the largest.
pub fn Axis.new(carton: Carton, spans: [Int]) -> Axis {
  longest = spans[spans.size - 1]
  points = sums_of_sides(carton, longest) else spans.flat_map(span => long_sides(carton, span))
  Axis { points: Set.of(points).keys().sorted() }
}

// Returns at most `count` sizes for a layer, from the deck's own up to `extra` more.
pub fn useful_spans(carton: Carton, deck_side: Int, extra: Int, count: Size) -> List<Int> {
  longest = deck_side + extra
  ends =
    sums_of_sides(carton, longest) else List.filled_by(count, at => longest - extra * at / count)
  evenly_chosen([deck_side] + distinct_between(ends, deck_side, longest + 1), count)
}

// Returns none if there are too many.
pub fn sums_of_sides(carton: Carton, span: Int) -> List<Int>? {
  var sums = Set<Int>()
  for longs in 0..=span / carton.long_side() {
    start = longs * carton.long_side()
    for shorts in 0..=(span - start) / carton.short_side() {
      sums.add(start + shorts * carton.short_side())
      if sums.size > max_fine_points { return none }
    }
  }

  sums.keys()
}

// Returns the places that are a whole number of long sides from either end of `span`.
fn long_sides(carton: Carton, span: Int) -> List<Int> {
  from_start = List.filled_by(span / carton.long_side() + 1, count => count * carton.long_side())
  from_start + from_start.map(at => span - at)
}

// Returns the position of the last point that fits in `span`.
pub fn Axis.position(self, span: Int) -> Size {
  @points.partition_point(point => point <= span) - 1
}

// A cut past the middle is the mirror image of one before it, so it's left out.
pub fn Axis.straight_cuts(self, span: Int) -> List<StraightCut> {
  List.filled_by(min(@position(span / 2), max_straight_cuts), earlier => {
    at = @points[earlier + 1]
    StraightCut { at, before: earlier + 1, after: @position(span - at) }
  })
}

// Returns the pairs among at most `max_cuts` cuts, in order of the far one and then the near one.
// A cut is only worth trying if it takes all that the piece beyond it can spare.
pub fn Axis.cut_pairs(self, carton: Carton, span: Int, max_cuts: Size) -> List<CutPair> {
  if max_cuts < 2 { return [] }
  places = @points[..=@position(span)].map(point => @points[@position(span - point)])
  var cuts = distinct_between(places, 0, span)
  if cuts.size > max_cuts {
    cuts = evenly_chosen(distinct_between(long_sides(carton, span), 0, span), max_cuts)
  }

  var pairs = List<CutPair>()
  for earlier, far in cuts {
    for near in cuts[..earlier] {
      pairs.push(CutPair {
        near,
        far,
        to_near: @position(near),
        to_far: @position(far),
        from_near: @position(span - near),
        from_far: @position(span - far),
        between: @position(far - near),
      })
    }
  }

  pairs
}

fn distinct_between(places: [Int], low: Int, high: Int) -> List<Int> {
  Set.of(places.filter(at => low < at < high)).keys().sorted()
}

// Returns at most `count` of the values, including the first and the last.
fn evenly_chosen(values: [Int], count: Size) -> List<Int> {
  require count >= 2

  if values.size <= count { return copy values }
  List.filled_by(count, at => values[at * (values.size - 1) / (count - 1)])
}
