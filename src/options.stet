// The command line, and the job that it describes.
import cli
import ./job { Carton, Job, Pallet, Thousandths, number }

type Distance = Thousandths where 0 <= it <= 100_000, "must be 0 to 100000"
type Height = Thousandths where 0 < it <= 100_000, "must be 0.001 to 100000"
type Mass = Thousandths where 0 <= it <= 10_000_000, "must be 0 to 10000000"
type PositiveMass = Thousandths where 0 < it <= 10_000_000, "must be 0.001 to 10000000"
type Percent = Thousandths where 0 <= it <= 100, "must be 0 to 100"

// Someone who gives 0.75 almost surely means 75%, and would get a load that's barely supported.
type Support = Percent
  where it == 0 or it > 1, "must be 0 or above 1, since it's a percentage, such as 75"

fn read_side(text: Str) -> job.Length? { job.Length.of((try Thousandths.read(text)).units) }

data CartonSize { length: job.Length, width: job.Length, height: job.Length }

CartonSize is Shown {
  fn text(self) -> Text { "{number(@length)}x{number(@width)}x{number(@height)}" }
}

CartonSize is FromText {
  misfit = "must be three sides such as 400x300x250, each 0.001 to 100000"

  fn read(text: Str) -> CartonSize? {
    [length, width, height] = text.split('x').list() else return none
    CartonSize {
      length: try read_side(length),
      width: try read_side(width),
      height: try read_side(height),
    }
  }
}

data DeckSize { length: job.Length, width: job.Length }

DeckSize is Shown {
  fn text(self) -> Text { "{number(@length)}x{number(@width)}" }
}

DeckSize is FromText {
  misfit = "must be two sides such as 1200x800, each 0.001 to 100000"

  fn read(text: Str) -> DeckSize? {
    [length, width] = text.split('x').list() else return none
    DeckSize { length: try read_side(length), width: try read_side(width) }
  }
}

// Finds how many identical cartons safely fit on a pallet, and where each one goes.
// Use one unit for all lengths and one for all weights, such as mm and kg.
pub data Options {
  carton: CartonSize,    // the carton's length, width and height
  weight: PositiveMass,  // the weight of one carton
  crush: Mass,           // the most weight that may rest on one upright carton
  // allow cartons on their side (the shorter of L and W vertical), with this crush limit
  side_crush: Mass?,
  // allow cartons on their end (the longer of L and W vertical), with this crush limit
  end_crush: Mass?,
  pallet: DeckSize,           // the deck's length and width
  max_height: Height,         // the height limit, including --deck-height
  max_weight: PositiveMass,   // the weight limit, including --pallet-weight
  deck_height: Distance = 0,  // the height of the empty pallet
  pallet_weight: Mass = 0,    // the weight of the empty pallet
  overhang: Distance = 0,     // how far a carton may stick out past each edge
  support: Support = 75,      // the percentage of each carton's base that has to be supported
  // slide the load to center its weight on the deck, as far as --overhang and --support allow
  center: Bool,
  json: Bool,  // print JSON in place of the report
}
  where end_crush is none or carton.length != carton.width,
    "--end-crush needs a carton whose length and width differ, so use --side-crush"

pub Options is cli.Cli {
  carton as "--carton LxWxH"
  weight as "--weight WEIGHT"
  crush as "--crush WEIGHT"
  side_crush as "--side-crush WEIGHT"
  end_crush as "--end-crush WEIGHT"
  pallet as "--pallet LxW"
  max_height as "--max-height LENGTH"
  max_weight as "--max-weight WEIGHT"
  deck_height as "--deck-height LENGTH"
  pallet_weight as "--pallet-weight WEIGHT"
  overhang as "--overhang LENGTH"
  support as "--support PERCENT"
}

pub fn Options.job(self) -> Job {
  Job {
    carton: Carton {
      length: @carton.length,
      width: @carton.width,
      height: @carton.height,
      weight: @weight.units,
      crush_limit: @crush.units,
      side_crush_limit: @side_crush?.units,
      end_crush_limit: @end_crush?.units,
    },
    pallet: Pallet {
      length: @pallet.length,
      width: @pallet.width,
      height_limit: @max_height.units,
      weight_limit: @max_weight.units,
      deck_height: @deck_height.units,
      weight: @pallet_weight.units,
    },
    overhang: @overhang.units,
    min_support: @support.units,
  }
}
