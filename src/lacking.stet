// Works out what a run lacks of a file, given the other runs on its side.

import ./points { Measure }
import ./runs { Run }

// What a run can lack of a file. It lacks the lines, or the branches, if it reports on the file and
// lists none of them, while another run on its side lists some.
pub type ReportPart = whole_file | lines | branches

// Whether some run lacks a file, or else its counts of this kind.
pub fn any_run_lacks(path: Str, measure: Measure, runs: [Run]) -> Bool {
  claim result == any run in runs { not run.has_report(path) or omits(run, path, measure, runs) }

  survey = Survey.new(path, measure, runs)
  for at in 0..runs.size {
    if survey.lacked_by(at) is not none { return true }
  }

  false
}

// Returns the indexes of the runs that lack one part of a file.
pub fn runs_lacking(path: Str, part: ReportPart, runs: [Run]) -> List<Size> {
  claim every at: Size {
    result.has(at) == (at < runs.size and lacks(runs[at], path, part, runs))
  }

  claim result.is_empty() == every run in runs { not lacks(run, path, part, runs) }

  // Either measure shows which runs lack the whole file.
  survey = Survey.new(path, if part is :branches { :branches } else { :lines }, runs)
  List.filled_by(runs.size, at => Size(at)).filter(at => survey.lacked_by(at) == part)
}

// One file's lines, or its branches, across the runs on a side. `first_lister` is the index of the
// first run that lists any.
type Survey { path: Str, measure: Measure, runs: [Run], first_lister: Size? }

fn Survey.new(path: Str, measure: Measure, runs: [Run]) -> Survey {
  first_lister = runs.find_where(run => run.has_counts(path, measure))
  Survey { path, measure, runs, first_lister }
}

// Every run owes a report on the file, and owes some counts too if any run lists them.
fn Survey.lacked_by(self, at: Size) -> ReportPart? {
  require at < @runs.size

  // This is asked for every line and branch, so it avoids looking up a run's counts twice.
  run = @runs[at]
  if @first_lister is some(first) and (at == first or run.has_counts(@path, @measure)) {
    return none
  }

  if not run.has_report(@path) { return :whole_file }
  if @first_lister is none { return none }
  if @measure is :lines { :lines } else { :branches }
}

// The claims are written in terms of these definitions.

// The run reports on a file, but has none of the lines, or none of the branches, that another has.
pub spec fn omits(run: Run, path: Str, measure: Measure, runs: [Run]) -> Bool {
  run.has_report(path)
    and not run.has_counts(path, measure)
    and any other in runs { other.has_counts(path, measure) }
}

pub spec fn lacks(run: Run, path: Str, part: ReportPart, runs: [Run]) -> Bool {
  match part {
    :whole_file => not run.has_report(path)
    :lines => omits(run, path, :lines, runs)
    :branches => omits(run, path, :branches, runs)
  }
}

pub spec fn is_lacking(path: Str, part: ReportPart, runs: [Run]) -> Bool {
  (runs.size == 0 and part == :whole_file) or any run in runs { lacks(run, path, part, runs) }
}
