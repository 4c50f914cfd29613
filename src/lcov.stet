// Reads the records of an LCOV report.

import ./lcov_paths { Origin }
import ./lines { lines_of }
import ./points { Count, LineNumber }

pub table ReportProblem | words: Str {
  unknown_line          | "this is no line of an LCOV report"
  outside_record        | "this line belongs in a record, after an SF line"
  unended_record        | "the last record has no end_of_record"
  empty_path            | "the path is empty"
  path_not_utf8         | "the path isn't UTF-8"
  missing_field         | "this line has too few fields"
  bad_line_number       | "the line number is malformed or out of range"
  bad_count             | "the count is malformed or negative"
}

// `line` is the first line of the text that can't be right, or its last if it ends too soon.
pub data BadReport { line: Int, reason: ReportProblem }

pub BadReport is Shown {
  fn text(self) -> Text { "line {@line} of the report: {@reason.words}" }
}

pub data Record { path: Text, counts: List<Count> = [] }

// What one line of a report says.
type Row =
  | start(path: Text)
  | line(line: LineNumber, has_run: Bool)
  | branch(line: LineNumber, has_run: Bool)
  | end
  | ignored

pub fn records_in(text: [u8], origin: Origin) -> List<Record> fails BadReport {
  // Every line is well formed, and the records hold just what those say, in order.
  claim if succeeds { rows_of(result) == rows_in(lines_of(text), origin) }
  claim if succeeds {
    every record in result { has_numbered_branches(record.counts) }
  }

  lines = lines_of(text)
  var reader = Reader {}
  for at, line in lines {
    invariant reader.rows() == rows_in(lines[..at], origin)

    reader.add(row_of(line, origin)) catch reason { fail BadReport { line: at + 1, reason } }
  }

  if reader.open is not none { fail BadReport { line: lines.size, reason: :unended_record } }
  reader.records
}

type Reader { records: List<Record> = [], open: OpenRecord? = none }
  claim every record in @records { has_numbered_branches(record.counts) }

fn Reader.add(edit self, row: Row) fails ReportProblem {
  claim if succeeds { @rows() == followed_by((old self).rows(), row) }

  match row {
    :start(path) => {
      if @open is not none { fail :unended_record }
      @open = OpenRecord { record: Record { path } }
    }
    :line(line, has_run) => {
      edit open = @open else fail :outside_record
      open.add_line(line, has_run)
    }
    :branch(line, has_run) => {
      edit open = @open else fail :outside_record
      open.add_branch(line, has_run)
    }
    :end => {
      ended = @open.take() else fail :outside_record
      @records.push(ended.record)
    }
    :ignored => {}
  }
}

// A record that hasn't ended yet, and how many branches it has listed on each line.
type OpenRecord { record: Record, branches_on: Map<Int, Size> = Map() }
  claim has_numbered_branches(@record.counts)
  claim every line: Int {
    (@branches_on.get(line) else 0) == branch_count(@record.counts, line)
  }

fn OpenRecord.add_line(edit self, line: LineNumber, has_run: Bool) {
  @record.counts.push(Count { line, branch: none, has_run })
}

// An edit can shift the block and the name that a tool gives a branch, so only its order counts.
fn OpenRecord.add_branch(edit self, line: LineNumber, has_run: Bool) {
  branch = @branches_on.get(line) else 0
  @record.counts.push(Count { line, branch, has_run })
  @branches_on[line] = branch + 1
}

fn row_of(whole_line: [u8], origin: Origin) -> Row fails ReportProblem {
  line = whole_line.strip_suffix("\r") else whole_line
  if line.strip_prefix("SF:") is some(path) { return start_row(path, origin) }
  if line.strip_prefix("DA:") is some(fields) { return line_row(fields) }
  if line.strip_prefix("BRDA:") is some(fields) { return branch_row(fields) }
  if line == "end_of_record" { return :end }
  if is_ignored(line) { :ignored } else { fail :unknown_line }
}

const capitals = ascii_set_where(char => char is 'A'..='Z')

fn is_ignored(line: [u8]) -> Bool {
  tag_size = line.skip(0, capitals)
  line.trim().is_empty() or line.starts_with("#") or (tag_size > 0 and line.get(tag_size) == ':')
}

fn start_row(written: [u8], origin: Origin) -> Row fails ReportProblem {
  path = origin.resolve(written) else fail :empty_path
  :start(path.into_text() else fail :path_not_utf8)
}

// Reads `line,count`, which a checksum may follow.
fn line_row(fields: [u8]) -> Row fails ReportProblem {
  (line, some(rest)) = fields.cut(',') else fail :missing_field
  :line(line_number(line), is_above_zero(rest.cut(',').0))
}

// Reads `line,block,name,count`, where the name may hold commas.
fn branch_row(fields: [u8]) -> Row fails ReportProblem {
  (line, some(rest)) = fields.cut(',') else fail :missing_field
  (block_and_name, some(count)) = rest.cut_last(',') else fail :missing_field
  if not block_and_name.has(',') { fail :missing_field }
  :branch(line_number(line), count != "-" and is_above_zero(count))
}

fn line_number(field: [u8]) -> LineNumber fails ReportProblem {
  number = field.parse_digits(10) else fail :bad_line_number
  LineNumber.of(number) else fail :bad_line_number
}

// A count may be too large for an Int, and a run only keeps whether it's 0.
fn is_above_zero(count: [u8]) -> Bool fails ReportProblem {
  if count.is_empty() or not count.all(byte => byte.is_digit()) { fail :bad_count }
  count.any(digit => digit != '0')
}

// The claims are written in terms of these definitions.

spec fn rows_in(lines: [[u8]], origin: Origin) -> [Row] fails ReportProblem {
  last = lines.last() else return []
  followed_by(rows_in(lines[..lines.size - 1], origin), row_of(last, origin))
}

spec fn followed_by(rows: [Row], row: Row) -> [Row] {
  if row is :ignored { rows } else { rows + [row] }
}

spec fn rows_of(records: [Record]) -> [Row] {
  records.flat_map(record => rows_before_end(record) + [Row.end])
}

spec fn rows_before_end(record: Record) -> [Row] {
  [Row.start(record.path)] + record.counts.map(count => row_for(count))
}

spec fn row_for(count: Count) -> Row {
  if count.branch is none {
    :line(count.line, count.has_run)
  } else {
    :branch(count.line, count.has_run)
  }
}

spec fn Reader.rows(self) -> [Row] {
  open = @open else return rows_of(@records)
  rows_of(@records) + rows_before_end(open.record)
}

// Each line's branches are numbered from 0, in the order that they're listed.
spec fn has_numbered_branches(counts: [Count]) -> Bool {
  every at, count in counts {
    if count.branch is some(branch) { branch == branch_count(counts[..at], count.line) }
  }
}

spec fn branch_count(counts: [Count], line: Int) -> Int {
  counts.count(count => count.line == line and count.branch is not none)
}
