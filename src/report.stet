// What one change did to coverage.

part summary

import ./breakdown { Breakdown }
import ./categories { Category }
import ./change { Side }
import ./consensus { Coverage }
import ./missing { MissingReport }
import ./pairing { Entry }
import ./paths { printable }
import ./points { Measure, Point }

pub data Report {
  lines: Breakdown,
  branches: Breakdown,
  missing_reports: List<MissingReport>,
  // A side has no report on any file. `missing_reports` can't show that unless some file is known
  // to be on that side.
  is_unmeasured: Bool = false,
  // The paths that a pattern matched, among those that the change names or a run reports on.
  // They're sorted, and the rest of the report says nothing of them.
  left_out: List<Text> = [],
}

pub fn Report.breakdown(self, measure: Measure) -> read Breakdown {
  if measure is :lines { @lines } else { @branches }
}

// Returns the added lines, and then the added branches, that no later run covered.
pub fn Report.untested_additions(self) -> List<Entry> { @entries_in(:added_untested) }

// Returns the untouched or moved lines, and then branches, that every earlier run covered and no
// later run did.
pub fn Report.indirect_losses(self) -> List<Entry> { @entries_in(:lost) }

fn Report.entries_in(self, category: Category) -> List<Entry> {
  claim every entry: Entry {
    result.has(entry)
      == (entry.category == category
        and (@lines.entries.has(entry) or @branches.entries.has(entry)))
  }

  @lines.entries_in(category) + @branches.entries_in(category)
}

pub type Verdict =
  | needs_tests   // There's an untested addition or an indirect loss.
  | inconclusive  // None was found, but a missing report or one-sided code could be hiding one.
  | clean         // There's none, apart from flaky code, which is set aside.

pub fn Report.verdict(self) -> Verdict {
  if not @untested_additions().is_empty() or not @indirect_losses().is_empty() {
    return :needs_tests
  }

  if @lacks_reports() or @has_one_sided_code() { :inconclusive } else { :clean }
}

fn Report.lacks_reports(self) -> Bool { @is_unmeasured or not @missing_reports.is_empty() }

fn Report.has_one_sided_code(self) -> Bool {
  @lines.entries.any(entry => entry.category.needs_a_look())
    or @branches.entries.any(entry => entry.category.needs_a_look())
}
