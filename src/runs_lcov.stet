// Adds the records of an LCOV report to a run.

part of runs

// Adds all the records of an LCOV report, or none if it's refused. Records for the same file add up
// as shards do. `root` is the folder that was measured, and is taken off the paths inside it.
// `folder` is where that is in the project, and then goes in front of each path that doesn't begin
// with `/`. Each `./` and `name/../` is dropped.
pub fn Run.add_lcov(edit self, text: [u8], root: Str = "", folder: Str = "") fails BadReport {
  claim never panics
  claim terminates

  // A report is read whole, or it's refused and the run is left as it was.
  claim if records_in(text, Origin.new(root, folder)) returns all {
    succeeds and @has_gained(all, old self)
  } else {
    fails and identical(self, old self)
  }

  records = records_in(text, Origin.new(root, folder))
  for record in records { @add_record(record) }
}

// The file is looked up just once, or a long path would be hashed again for each count.
fn Run.add_record(edit self, record: Record) {
  claim every path: Text {
    @has_report(path) == (path == record.path or (old self).has_report(path))
  }

  claim every point: Point {
    adds_up(
      @ran(point),
      (old self).ran(point),
      lists(record, point, true),
      lists(record, point, false),
    )
  }

  edit file = @files.get_or_insert(record.path, FileReport {})
  file.add_all(record.counts)
}

fn FileReport.add_all(edit self, counts: [Count]) {
  claim every point: Point {
    adds_up(
      @ran(point),
      (old self).ran(point),
      has_count(counts, point, true),
      has_count(counts, point, false),
    )
  }

  for count in counts { @add(count) }
}

// The claims are written in terms of these definitions.

// The run has just what it had before and what the records list.
spec fn Run.has_gained(self, records: [Record], earlier: Run) -> Bool {
  (every path: Text {
    @has_report(path) == (earlier.has_report(path) or any record in records { record.path == path })
  })
    and every point: Point {
      adds_up(
        @ran(point),
        earlier.ran(point),
        any record in records { lists(record, point, true) },
        any record in records { lists(record, point, false) },
      )
    }
}

// What adding counts one by one comes to, given whether any was above 0 and whether any was 0.
spec fn adds_up(now: Bool?, was: Bool?, has_hit: Bool, has_zero: Bool) -> Bool {
  if has_hit or has_zero { now == some(has_hit or was == true) } else { now == was }
}

spec fn lists(record: Record, point: Point, has_run: Bool) -> Bool {
  record.path == point.path and has_count(record.counts, point, has_run)
}

spec fn has_count(counts: [Count], point: Point, has_run: Bool) -> Bool {
  any count in counts {
    count.line == point.line and count.branch == point.branch and count.has_run == has_run
  }
}
