// Reads a job from the command line, and prints the best load that's found for it.
import cli
import io
import json
import system
import ./options { Options }
import ./report
import ./search
import ./summary

fn main() -> u8 {
  options = cli.read<Options>("palletize") catch e { return cli.report(e) }
  job = options.job()
  load = search.best_load(job)
  if load.count() == 0 {
    return io.report(1, "palletize: no carton fits: {system.unquoted_line(report.why_empty(job))}")
  }

  output = if options.json {
    json.encode(summary.summarize(load)) + "\n"
  } else {
    report.text(load)
  }

  io.with_stdout(add => add(output)) catch e {
    return io.report(3, "palletize: the output is incomplete: {e}")
  }

  0
}
