// Writes a report as plain text, for a reviewer to read.

part of report

pub fn Report.summary(self) -> Text {
  sections: List<Text> = [
    @headline(),
    @findings("Untested additions", entry => entry.category is :added_untested),
    @findings("Indirect losses", entry => entry.category is :lost),
    @findings("Newly measured, and untested", entry => entry.category is :included_untested),
    @findings(
      "Covered before, and no longer measured",
      entry => entry.category is :excluded_covered,
    ),
    @findings("Set aside as flaky", entry => entry.category.is_flaky() and entry.after is not none),
    section("Missing reports", @missing_rows()),
    breakdown_section("Lines", @lines),
    breakdown_section("Branches", @branches),
    describe_left_out(@left_out.size),
  ]

  sections.filter(text => not text.is_empty()).join("\n\n")
}

fn Report.headline(self) -> Text {
  match @verdict() {
    :needs_tests => "This change needs tests."
    :inconclusive if @lacks_reports() => "Some reports are missing, so this change may need tests."
    :inconclusive => "Some code was measured on one side only, so this change may need tests."
    :clean => "No untested additions or indirect losses."
  }
}

// A section with no rows is left out.
fn section(title: Str, rows: [Text]) -> Text {
  if rows.is_empty() { "" } else { "{title}\n  {rows.join("\n  ")}" }
}

fn Report.findings(self, title: Str, is_wanted: fn(Entry) -> Bool) -> Text {
  entries = @lines.entries.filter(is_wanted) + @branches.entries.filter(is_wanted)
  var rows = List<Text>(), first = 0
  for at, entry in entries {
    if entries.get(at + 1) is some(next) and continues(entry, next) { continue }
    rows.push(describe_range(entries[first], entry))
    first = at + 1
  }

  section(title, rows)
}

// Whether two entries are consecutive lines that can be shown as one range.
fn continues(entry: Entry, next: Entry) -> Bool {
  if entry.is_moved != next.is_moved or not is_line_above(entry.point(), next.point()) {
    return false
  }

  not entry.is_moved
    or (entry.before is some(was)
      and next.before is some(next_was)
      and is_line_above(was.point, next_was.point))
}

fn is_line_above(point: Point, next: Point) -> Bool {
  point.branch is none
    and next.branch is none
    and point.path == next.path
    and point.line.checked_add(1) == next.line
}

fn describe_range(first: Entry, last: Entry) -> Text {
  point = first.point()
  var text = "{printable(point.path)}:{point.line}"
  if last.point().line != point.line { text.add("-{last.point().line}") }
  if point.branch is some(branch) { text.add(" branch {branch}") }
  if first.is_moved and first.before is some(was) {
    text.add(" (moved from {printable(was.point.path)}:{was.point.line})")
  }

  text
}

fn Report.missing_rows(self) -> List<Text> {
  if @is_unmeasured and @missing_reports.is_empty() {
    return ["a side of the change has no report on any file"]
  }

  @missing_reports.map(describe_missing)
}

fn describe_missing(missing: MissingReport) -> Text {
  numbers = missing.runs.map(index => "{index + 1}").join(", ")
  absence = match missing.lacks {
    :whole_file => "not in"
    :lines => "no lines in"
    :branches => "no branches in"
  }

  runs = match missing.runs.size {
    0 => "no runs"
    1 => "{absence} run {numbers}"
    else => "{absence} runs {numbers}"
  }

  "{printable(missing.path)}: {runs} {missing.side.name} the change"
}

fn breakdown_section(title: Str, breakdown: Breakdown) -> Text {
  if breakdown.entries.is_empty() { return "" }
  var rows = Side.all.map(side => "{side.name}: {describe_totals(breakdown, side)}")
  width = "{breakdown.entries.size}".size + 1
  for category in Category.all {
    count = breakdown.count(category)
    if count == 0 { continue }
    rows.push("{signed(breakdown.effect(category)).pad_start(width)}  {category.title} ({count})")
  }

  rows.push("{signed(breakdown.net_change()).pad_start(width)}  in all")
  section(title, rows)
}

fn describe_totals(breakdown: Breakdown, side: Side) -> Text {
  var text = "{breakdown.total(side, :covered)} covered"
  for coverage in [Coverage.untested, :flaky, :unknown] {
    total = breakdown.total(side, coverage)
    if total > 0 { text.add(", {total} {coverage.name}") }
  }

  text
}

table describe_left_out(count: Int) -> Text {
  0    => ""
  1    => "Left out: 1 file"
  else => "Left out: {count} files"
}

fn signed(number: Int) -> Text {
  if number > 0 { "+{number}" } else { "{number}" }
}
