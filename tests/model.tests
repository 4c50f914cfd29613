// Hands the package only the hunks and the counts of a drawn project, and checks that it works out
// the history that each line really has.

import coverage {
  Breakdown, Category, Measure, MissingReport, Point, Report, ReportPart, Side, Verdict,
}
import ./worlds { Blank, Count, Counter, Fate, File, Gap, Plan, World, all_files, nested_path }

fn all_ran(counts: [Count]) -> Bool { counts.size > 0 and counts.all(count => count is :positive) }
fn is_code(counts: [Count]) -> Bool { counts.any(count => count is not :unlisted) }
fn is_flaky(counts: [Count]) -> Bool { counts.has(:positive) and not all_ran(counts) }

fn World.category(self, old_row: Int?, new_row: Int?, counter: Counter) -> Category? {
  was = @counts(old_row, :before, counter)
  now = @counts(new_row, :after, counter)
  if not is_code(was) and not is_code(now) { return none }

  if (old_row is some(at) and not @is_known(:before, @rows[at].file, counter))
      or (new_row is some(at) and not @is_known(:after, @rows[at].file, counter)) {
    return if all_ran(was) {
      :covered_to_unknown
    } else if all_ran(now) {
      :unknown_to_covered
    } else {
      :unknown
    }
  }

  if is_flaky(was) or is_flaky(now) {
    return if all_ran(was) {
      :covered_to_flaky
    } else if all_ran(now) {
      :flaky_to_covered
    } else {
      :flaky
    }
  }

  if old_row is none {
    return if all_ran(now) { :added_covered } else { :added_untested }
  }

  if new_row is none {
    return if all_ran(was) { :removed_covered } else { :removed_untested }
  }

  if not is_code(was) {
    return if all_ran(now) { :included_covered } else { :included_untested }
  }

  if not is_code(now) {
    return if all_ran(was) { :excluded_covered } else { :excluded_untested }
  }

  if all_ran(was) {
    return if all_ran(now) { :still_covered } else { :lost }
  }

  if all_ran(now) { :gained } else { :still_untested }
}

// What the model predicts of an entry.
data Outline { was: Point?, now: Point?, category: Category, is_moved: Bool }

fn World.point(self, at: Int?, side: Side, counter: Counter) -> Point? {
  position = @position(try at, side)
  Point { path: position.path, line: position.line, branch: counter.branch }
}

fn World.unless_left_out(self, row: Int?, side: Side, left_out: [Text]) -> Int? {
  if left_out.has(@position(try row, side).path) { none } else { row }
}

fn World.histories_without(self, left_out: [Text]) -> List<(Int?, Int?)> {
  @histories().map(
    ((source, target)) => (
      @unless_left_out(source, :before, left_out),
      @unless_left_out(target, :after, left_out),
    )
  )
}

fn World.outlines(self, left_out: [Text]) -> Set<Outline> {
  var outlines = Set<Outline>()
  for (old_row, new_row) in @histories_without(left_out) {
    for counter in Counter.all {
      category = @category(old_row, new_row, counter) else continue
      outlines.add(Outline {
        was: @point(old_row, :before, counter),
        now: @point(new_row, :after, counter),
        category,
        is_moved: old_row is not none and new_row is not none and old_row != new_row,
      })
    }
  }

  outlines
}

// The change in the number of covered lines and branches together.
fn World.net_change(self, left_out: [Text]) -> Int {
  var net_change = 0
  for (old_row, new_row) in @histories_without(left_out) {
    for counter in Counter.all {
      if all_ran(@counts(new_row, :after, counter)) { net_change += 1 }
      if all_ran(@counts(old_row, :before, counter)) { net_change -= 1 }
    }
  }

  net_change
}

// Nothing tells the package of an unnamed file that no run reports on.
fn World.is_heard_of(self, file: File) -> Bool {
  @is_named(file) or Side.all.any(side => @runs_without(side, file).size < @run_count(side))
}

fn World.paths_heard_of(self) -> List<Text> {
  all_files
    .filter(file => @is_heard_of(file))
    .flat_map(file => Side.all.filter_map(side => @path(file, side)))
}

fn World.missing_reports(self, left_out: [Text]) -> List<MissingReport> {
  var missing = List<MissingReport>()
  for file in all_files {
    for side in Side.all {
      path = @path(file, side) else continue
      if left_out.has(path) { continue }
      if @is_heard_of(file) and not @is_reported(side, file) {
        missing.push(MissingReport { side, path, runs: @runs_without(side, file) })
      }

      for (measure, lacks) in [(Measure.lines, ReportPart.lines), (:branches, :branches)] {
        runs = @blank_runs(side, file, measure)
        if not runs.is_empty() { missing.push(MissingReport { side, path, runs, lacks }) }
      }
    }
  }

  missing.sorted_by(each => (Int(each.side), each.path[..]))
}

fn World.is_measured(self, side: Side, left_out: [Text]) -> Bool {
  all_files.any(
    file => @path(file, side) is some(path)
      and not left_out.has(path)
      and @runs_without(side, file).size < @run_count(side)
  )
}

fn verdict_of(outlines: Set<Outline>, lacks_reports: Bool) -> Verdict {
  if outlines.any(outline => outline.category is :lost | :added_untested) { return :needs_tests }
  is_one_sided = outlines.any(outline => outline.category is :excluded_covered | :included_untested)
  if lacks_reports or is_one_sided { :inconclusive } else { :clean }
}

// The report has each entry once, and keeps lines and branches apart.
fn expect_entries(report: Report, expected: Set<Outline>) {
  entries = report.lines.entries + report.branches.entries
  found = entries.map(entry => Outline {
    was: entry.before?.point,
    now: entry.after?.point,
    category: entry.category,
    is_moved: entry.is_moved,
  })

  expect found.size == expected.size
  expect Set.of(found) == expected
  expect report.lines.entries.all(entry => entry.point().branch is none)
  expect report.branches.entries.all(entry => entry.point().branch is not none)
}

fn is_in_order(breakdown: Breakdown) -> Bool {
  keys = breakdown.entries.map(entry => {
    point = entry.point()
    (point.path, point.line, entry.after is not none, point.branch else 0)
  })

  keys.is_sorted()
}

fn total_effect(report: Report) -> Int {
  Category.all.sum(category => report.lines.effect(category) + report.branches.effect(category))
}

// `left_out` has whole paths, sorted.
fn expect_agreement(world: World, left_out: [Text] = []) {
  report = world.report(left_out)
  heard_of = world.paths_heard_of()
  expect report.left_out == left_out.filter(path => heard_of.has(path))

  outlines = world.outlines(left_out)
  expect_entries(report, outlines)
  expect is_in_order(report.lines) and is_in_order(report.branches)
  expect total_effect(report) == world.net_change(left_out)

  missing = world.missing_reports(left_out)
  expect report.missing_reports == missing

  is_unmeasured = Side.all.any(side => not world.is_measured(side, left_out))
  expect report.verdict() == verdict_of(outlines, is_unmeasured or not missing.is_empty())
}

test "it agrees with a project whose lines know their own history" (plan: Plan) {
  expect_agreement(plan.world())
}

// Any plan may have these shapes, but too few do to leave it to chance.
const reused_paths: List<[Fate; 4]> = [
  [:renamed(true), :renamed(true), :edited, :untouched],  // Two files swap names.
  [:renamed(false), :added(true), :edited, :untouched],  // A new one is where a renamed one was.
  [:deleted, :renamed(true), :renamed(true), :added(true)],  // Each replaces the one before it.
]

test "it agrees when files take each other's paths" (plan: Plan) {
  for fates in reused_paths {
    world = Plan { ..plan, fates }.world()
    expect world.path(1, :after) == world.path(0, :before)
    expect_agreement(world)
  }
}

test "it agrees when a run is empty, and the other side lacks a report too" (
  plan: Plan,
  file: File?,
) {
  for (side, other) in [(Side.before, Side.after), (:after, :before)] {
    gaps: [Gap?; 3] = [
      Gap { side, run: 0, file: none },
      Gap { side: other, run: 0, file },
      plan.gaps[2],
    ]
    expect_agreement(Plan { ..plan, gaps }.world())
  }
}

test "it agrees when one of three runs has no lines of a file, and one has no branches" (
  plan: Plan,
  side: Side,
  file: File,
  is_same_run: Bool,
) {
  blanks: [Blank?; 3] = [
    Blank { side, run: 1, file, measure: :lines },
    Blank { side, run: if is_same_run { 1 } else { 0 }, file, measure: :branches },
    plan.blanks[2],
  ]
  expect_agreement(Plan { ..plan, blanks, spare_runs: [[false; 3]; 2] }.world())
}

// Chooses among all the paths that a project can have, and returns them sorted.
fn chosen_paths(choices: [Bool; 12]) -> List<Text> {
  paths = all_files.flat_map(file => ["new_{file}.c", "old_{file}.c", nested_path(file)]).sorted()
  List.filled_by(paths.size, at => at).filter(at => choices[at]).map(at => paths[at])
}

test "it agrees when some paths are left out" (plan: Plan, choices: [Bool; 12]) {
  for fates in [plan.fates] + reused_paths {
    expect_agreement(Plan { ..plan, fates }.world(), chosen_paths(choices))
  }
}

// The first file is inside the second's old path, which these name on both sides or on just one.
const nestings: List<[Fate; 4]> = [
  [:nested, :edited, :nested, :untouched],
  [:nested, :deleted, :added(true), :edited],
  [:nested, :renamed(true), :renamed(true), :edited],
  [:nested, :deleted, :nested, :renamed(false)],
]

test "it agrees when a file is inside a path that the change names" (
  plan: Plan,
  choices: [Bool; 12],
) {
  for fates in nestings {
    expect_agreement(Plan { ..plan, fates }.world(), chosen_paths(choices))
  }
}

test "the order of patterns, repeats and those that match nothing make no difference" (
  plan: Plan,
  choices: [Bool; 12],
) {
  world = plan.world()
  unmatched: List<Text> = ["", "old_", "new_0.c/", "*.C", "old_*"]
  expect world.report(unmatched) == world.report()

  patterns = chosen_paths(choices) + ["*3.c"]
  expect world.report(patterns.reversed() + unmatched + patterns) == world.report(patterns)
}
