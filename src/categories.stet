// Names what a change did to the coverage of one line or branch.

import ./consensus { Coverage }

// `effect` is what each line or branch in the category adds to the number that are covered.
pub table Category   | effect: Int | title: Str {
  added_covered      | 1           | "added, covered"
  added_untested     | 0           | "added, untested"
  removed_covered    | -1          | "removed, was covered"
  removed_untested   | 0           | "removed, was untested"
  gained             | 1           | "gained tests"
  lost               | -1          | "lost tests"
  still_covered      | 0           | "still covered"
  still_untested     | 0           | "still untested"
  included_covered   | 1           | "newly measured, covered"
  included_untested  | 0           | "newly measured, untested"
  excluded_covered   | -1          | "no longer measured, was covered"
  excluded_untested  | 0           | "no longer measured, was untested"
  flaky_to_covered   | 1           | "was flaky, now covered"
  covered_to_flaky   | -1          | "was covered, now flaky"
  flaky              | 0           | "flaky"
  unknown_to_covered | 1           | "was unknown, now covered"
  covered_to_unknown | -1          | "was covered, now unknown"
  unknown            | 0           | "unknown"
}

pub fn Category.is_flaky(self) -> Bool { self is :flaky | :flaky_to_covered | :covered_to_flaky }

pub fn Category.is_unknown(self) -> Bool {
  self is :unknown | :unknown_to_covered | :covered_to_unknown
}

// Covered code dropped out of the reports, or untested code came into them. Counts can't tell that
// from a harmless exclusion comment, so a person has to look.
internal fn Category.needs_a_look(self) -> Bool { self is :excluded_covered | :included_untested }

// A side's coverage is none if the line isn't there. What's code on neither side has no category.
pub table categorize(before: Coverage?, after: Coverage?) -> Category? {
  :unknown          | :covered          => :unknown_to_covered
  :covered          | :unknown          => :covered_to_unknown
  :unknown          | _                 => :unknown
  _                 | :unknown          => :unknown

  :flaky            | :covered          => :flaky_to_covered
  :covered          | :flaky            => :covered_to_flaky
  :flaky            | _                 => :flaky
  _                 | :flaky            => :flaky

  none              | :covered          => :added_covered
  none              | :untested         => :added_untested
  :covered          | none              => :removed_covered
  :untested         | none              => :removed_untested

  :untested         | :covered          => :gained
  :covered          | :untested         => :lost
  :covered          | :covered          => :still_covered
  :untested         | :untested         => :still_untested

  :not_code         | :covered          => :included_covered
  :not_code         | :untested         => :included_untested
  :covered          | :not_code         => :excluded_covered
  :untested         | :not_code         => :excluded_untested

  none or :not_code | none or :not_code => none
}

pub proof fn effect_is_the_change_in_coverage(before: Coverage?, after: Coverage?) {
  claim (categorize(before, after)?.effect else 0)
    == Int(after == :covered) - Int(before == :covered)
}

// What isn't known for sure is never held against the change, nor counted in its favor.
pub proof fn doubt_is_set_aside(before: Coverage?, after: Coverage?) {
  claim if before == :unknown or after == :unknown {
    categorize(before, after) is some(category) and category.is_unknown()
  } else if before == :flaky or after == :flaky {
    categorize(before, after) is some(category) and category.is_flaky()
  }
}
