import coverage { Run }

// Each character of a file's text is the count of a line, or a space if that line isn't code.
pub fn run_of(files: [(Str, Str)]) -> Run {
  var run = Run.new()
  for (path, counts) in files {
    run.add_file(path)
    for at, count in counts.bytes {
      if count != ' ' { run.add_line(path, at + 1, Int(count - '0')) }
    }
  }

  run
}

pub fn runs_of_a(runs: [Str]) -> List<Run> { runs.map(counts => run_of([("a.c", counts)])) }
