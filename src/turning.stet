// Takes a load that was found with a job's sides in one order to the order that they were given in.
part proofs/turning

import ./geometry { Layer }
import ./inspection { Load }
import ./job { Job }
import ./rules

// Returns a load that was found for another form of the job, turned to suit it and checked again.
pub fn suited_to(job: Job, take load: Load) -> Load {
  claim result.job == job and result.ways == (old load).ways
  claim if rules.is_same_pallet(job.pallet, (old load).job.pallet) {
    have_same_figures(result, old load)
  }

  if load.job == job { return load }

  spec found = load
  layers = if load.job.pallet == job.pallet {
    load.layers
  } else {
    geometry.transposed(load.layers)
  }

  prove if rules.is_same_pallet(job.pallet, found.job.pallet) {
    rules.most_overhang(job, layers) == rules.most_overhang(found.job, found.layers)
  } by {
    overhang_is_kept(job, found.job, found.layers, layers)
  }

  inspection.inspect(job, layers, load.ways) catch _ {
    panic("the form in which a job is given makes no load unsafe")
  }
}

pub spec fn have_same_figures(a: Load, b: Load) -> Bool {
  rules.total_cartons(a.layers) == rules.total_cartons(b.layers)
    and a.layers.size == b.layers.size
    and rules.most_overhang(a.job, a.layers) == rules.most_overhang(b.job, b.layers)
}
