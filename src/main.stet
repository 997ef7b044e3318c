// Reads a job from the command line, and prints the best load that's found for it.
import cli
import io
import json
import system
import ./centering
import ./grid
import ./job { max_cartons }
import ./laying
import ./options { Options }
import ./report
import ./rules
import ./summary

fn main() -> u8 {
  claim if result == 0 { print returned 0 }
  claim every print(_) returned code { result == code }

  // No load is planned for a support that could be a fraction, which is one of at most 1%.
  claim before laying.best_answer(job) { job.min_support == 0 or job.min_support > 1000 }

  // Nor is one planned if any valid plain grid holds more than a load may.
  claim before laying.best_answer(job) { rules.is_no_fewer_in_any_way(job, rules.carton_limit) }

  // A job that's refused prints no load, and says why.
  claim if result == 1 or result == 2 {
    print never called and (io.report called or cli.report called)
  }

  options = cli.read<Options>("palletize", prints_help: false) catch e {
    if e.reason is not :help { return cli.report(e) }
    return print(e.help.map(line => "{line}\n").join(""))
  }

  job = options.job()
  grid_count = grid.best_count_in_any_way(job)
  if grid_count > max_cartons {
    return io.report(
      2,
      "palletize: the best plain grid holds {grid_count} cartons, and the limit is {max_cartons}",
    )
  }

  var answer = laying.best_answer(job)
  if answer.load.count() == 0 {
    return io.report(1, "palletize: no carton fits: {system.unquoted_line(report.why_empty(job))}")
  }

  if options.center { answer = centering.centered(answer) }
  print(
    if options.json { json.encode(summary.summarize(answer)) + "\n" } else { report.text(answer) }
  )
}

// Returns the exit code.
fn print(output: Str) -> u8 {
  claim result == if io.with_stdout returned _ { 0 } else { 3 }
  claim if result == 0 { io.printed() == output.bytes }

  io.with_stdout(add => add(output)) catch e {
    return io.report(3, "palletize: the output is incomplete: {e}")
  }

  0
}
