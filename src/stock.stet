// What the beam search has to build with, and the most that it could build in the height that's
// left.
import ./catalog { Catalog }
import ./job { Job, Way }

// The layers for one way up, with the job as it's retyped for that way.
pub data Stock { way: Way, job: Job, catalog: Catalog }

pub fn Stock.new(job: Job, way: Way) -> Stock {
  retyped = job.retyped(way).with_long_sides_first()
  Stock { way, job: retyped, catalog: Catalog(retyped) }
}

// Returns the most cartons that could rest on a layer of `size`.
pub fn Stock.bearing(self, size: Int) -> Int { size * @job.carton.crush_limit / @job.carton.weight }

fn Stock.most_within(self, height: Int) -> Int {
  densest = @catalog.densest()
  min(densest * (height / @job.carton.height), densest + @bearing(densest))
}

// At best, `most` more cartons go on a layer: `layers` more the same way up, and then `beyond`.
pub data Outlook { most: Int, layers: Int, beyond: Int = 0 }

pub fn Stock.outlook(self, height: Int) -> Outlook {
  Outlook { most: @most_within(height), layers: height / @job.carton.height }
}

// Returns none if there's no room for a layer of `upper`.
pub fn Stock.outlook_under(self, upper: Stock, height: Int) -> Outlook? {
  var best: Outlook? = none
  for own in 0..=height - upper.job.carton.height by @job.carton.height {
    beyond = upper.most_within(height - own)
    most = @most_within(own) + beyond
    if most > (best?.most else -1) { best = Outlook { ..@outlook(own), most, beyond } }
  }

  best
}
