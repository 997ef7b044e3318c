import ./job { Pallet }
import ./model
import ./samples { RealJob, SmallJob, roomy_job }

fn layers_of(listed: [Entry]) -> Set<Layer> { Set.of(listed.map(entry => entry.layer)) }

test "every layer is a centered one of the job's cartons, in order of size" (small: SmallJob) {
  set_time_limit(120s)
  job = small.job()
  catalog = Catalog(job)

  // Support is left to the search, so the layers are tried on a deck that takes in the overhang.
  pallet = Pallet {
    length: job.pallet.length + 2 * job.overhang,
    width: job.pallet.width + 2 * job.overhang,
    height_limit: 100,
    weight_limit: 100_000,
  }

  for listed in [catalog.bottoms, catalog.uppers] {
    expect listed.map(entry => -entry.layer.size).is_sorted()
    for at in 0..listed.size by listed.size / 10 + 1 {
      Entry { layer, outline } = listed[at]
      expect (2 * outline.x + outline.length - job.pallet.length).abs() <= 1
      expect (2 * outline.y + outline.width - job.pallet.width).abs() <= 1
      expect layer.map(base => (base.x, base.y)).is_sorted()
      on_deck = model.slid([layer], job.overhang, job.overhang)
      expect model.is_valid(Job { ..job, pallet, overhang: 0 }, on_deck)
    }
  }
}

test "more overhang keeps every layer" (real: RealJob) {
  set_time_limit(120s)
  job = real.job()
  (fewer, more) = (Catalog(job), Catalog(Job { ..job, overhang: job.overhang + 30_000 }))
  expect layers_of(more.bottoms).has_all(layers_of(fewer.bottoms))
  expect layers_of(more.uppers).has_all(layers_of(fewer.uppers))
}

fn job_for(length: job.Length, width: job.Length, deck_side: job.Length) -> Job {
  var job = roomy_job()
  job.carton = Carton { ..job.carton, length, width }
  job.pallet = Pallet { ..job.pallet, length: deck_side, width: deck_side }
  job
}

test "a larger deck keeps the densest layers, in its own middle" {
  (smaller, larger) = (Catalog(job_for(444, 286, 1140)), Catalog(job_for(444, 286, 1164)))
  densest = smaller.uppers.filter(entry => entry.layer.size == smaller.densest())
  expect densest.size > 0
  for entry in densest {
    expect layers_of(larger.uppers).has(model.slid([entry.layer], 12, 12)[0])
  }
}

// Nine and five, which are each centered across the layer.
test "two centered blocks are listed, with either one first" {
  var job = job_for(398, 206, 1016)
  job.pallet.length = 1220
  (nine, five) = (Grid.within(618, 1194, 206, 398), Grid.within(398, 1030, 398, 206))
  for layer in geometry.transposed([
    nine.bases_at(0, 13) + five.bases_at(618, 95),
    five.bases_at(0, 95) + nine.bases_at(398, 13),
  ]) {
    expect layers_of(Catalog(job).uppers).has(layer)
  }
}

test "a bottom layer may be spread wider than its cartons need" {
  catalog = Catalog(job_for(400, 240, 1190))
  expect catalog.bottoms.any(entry => entry.outline.length == 1170)
  expect catalog.uppers.all(entry => entry.outline.length <= 1120)
}

test "it's empty if no carton fits, or if very many do" {
  expect Catalog(job_for(each(2000, 30), 30, 1000)).densest() == 0
}
