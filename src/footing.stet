// The top of a stack that's being built, with what it takes to add a layer without looking at the
// layers below. It only follows weight down to the layers that it's told to watch, and it uses
// floats, so a stack that it accepts still has to be inspected.
import ./contacts { Contact }
import ./geometry { Layer, Rect }
import ./job { Job }

// Loads that should just meet a limit may be over it by this much of a carton's weight.
const tolerance = 1e-10

// About how many looks at a pair of cartons it takes to start a layer, and to keep one carton.
const effort_per_layer = 40
const effort_per_carton = 4

// This part of a top carton's load comes down on a watched carton.
data LoadShare { watched: Size, part: F64 }

// A base that has enough support. Its contacts are those in `first..end` of a list.
data Place { base: Rect, support: Int, first: Size, end: Size }

pub type Footing {
  pub readonly layer: Layer = [],
  spare: List<F64> = [],  // how many cartons' weight each watched carton can still take
  shares: List<LoadShare> = [],  // those of each carton of the layer in turn
  starts: List<Size> = [0],  // where each carton's shares start, and then where the last ones end
}

pub fn Footing.deck(job: Job) -> Footing { Footing { layer: [geometry.deck(job)], starts: [0, 0] } }

// From now on, keeps the cartons that are on top within the job's crush limit.
pub fn Footing.watch(edit self, job: Job) {
  var shares = List<LoadShare>(), starts: List<Size> = [0]
  for at in 0..@layer.size {
    shares.extend(@shares_of(at))
    shares.push(LoadShare { watched: @spare.size + at, part: 1.0 })
    starts.push(shares.size)
  }

  @shares = shares
  @starts = starts
  @spare.grow_by(@layer.size, F64(job.carton.crush_limit) / F64(job.carton.weight))
}

// Returns how many more cartons could go in columns on the top layer, or `most` if that's fewer.
// Part of a layer counts as if it could be spread evenly.
pub fn Footing.strength(self, most: Int) -> Int {
  var loads = List.filled(@spare.size, 0.0), cartons = F64(most)
  for share in @shares { loads[share.watched] += share.part }
  for watched, load in loads {
    if load == 0.0 { continue }
    cartons = min(cartons, F64(@layer.size) * (@spare[watched] + tolerance) / load)
  }

  cartons.to_int() else panic("it's no more than `most`")
}

fn Footing.shares_of(self, at: Int) -> [LoadShare] { @shares[@starts[at]..@starts[at + 1]] }

// Puts on each carton of `pattern` that keeps the rules, in order of x. Returns none as soon as
// it's clear that fewer than `least` will, or if the effort runs out.
pub fn Footing.with_layer(
  self,
  job: Job,
  pattern: [Rect],
  least: Int,
  edit effort_left: Int,
) -> Footing? {
  (places, contacts) = try @supported(job, pattern, least, edit effort_left)
  var next = Footing { spare: @spare }
  var loads = List.filled(@spare.size, 0.0)
  var reached = List<Size>()
  next.layer.reserve(places.size)
  next.starts.reserve(places.size)
  next.shares.reserve(2 * @shares.size)
  effort_left -= effort_per_layer
  for done, place in places {
    if next.layer.size + places.size - done < least or effort_left <= 0 { return none }
    effort_left -= effort_per_carton
    for contact in contacts[place.first..place.end] {
      part = F64(contact.area) / F64(place.support)
      for share in @shares_of(contact.at) {
        if loads[share.watched] == 0.0 { reached.push(share.watched) }
        loads[share.watched] += part * share.part
        effort_left -= 2
      }
    }

    if reached.all(watched => loads[watched] <= next.spare[watched] + tolerance) {
      next.add(place.base, reached, loads)
    }

    while reached.pop() is some(watched) { loads[watched] = 0.0 }
  }

  if next.layer.size < least { none } else { next }
}

// Adds a carton to the top layer, given how much of its weight each watched carton gets.
fn Footing.add(edit self, base: Rect, reached: [Size], loads: [F64]) {
  for watched in reached {
    @spare[watched] -= loads[watched]
    @shares.push(LoadShare { watched, part: loads[watched] })
  }

  @layer.push(base)
  @starts.push(@shares.size)
}

// Both layers are in order of x, so one sweep finds the contacts. That's several times as quick as
// a `contacts.Index` for layers as small as the catalog's.
fn Footing.supported(
  self,
  job: Job,
  pattern: [Rect],
  least: Int,
  edit effort_left: Int,
) -> (List<Place>, List<Contact>)? {
  var places = List<Place>(), contacts = List<Contact>(), passed = 0
  places.reserve(pattern.size)
  contacts.reserve(4 * pattern.size)
  for done, base in pattern {
    if places.size + pattern.size - done < least { return none }
    while passed < @layer.size and @layer[passed].x + @layer[passed].length <= base.x {
      passed += 1
    }

    first = contacts.size
    var support = 0, at = passed
    while at < @layer.size and @layer[at].x < base.x + base.length {
      area = geometry.contact_area(base, @layer[at])
      if area > 0 { contacts.push(Contact { at, area }) }
      support += area
      at += 1
    }

    effort_left -= effort_per_carton + at - passed
    if job.is_enough_support(support) and geometry.overhang(job, base) <= job.overhang {
      places.push(Place { base, support, first, end: contacts.size })
    }
  }

  (places, contacts)
}
