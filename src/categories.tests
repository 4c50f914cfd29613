const sides: List<Coverage?> = [none, :not_code, :untested, :covered, :flaky, :unknown]

test "every pair of coverages has its category" {
  rows = sides.map(before => sides.map(after => categorize(before, after)?.name else "-").join(" "))
  expect rows == [
    "- - added_untested added_covered flaky unknown",
    "- - included_untested included_covered flaky unknown",
    "removed_untested excluded_untested still_untested gained flaky unknown",
    "removed_covered excluded_covered lost still_covered covered_to_flaky covered_to_unknown",
    "flaky flaky flaky flaky_to_covered flaky unknown",
    "unknown unknown unknown unknown_to_covered unknown unknown",
  ]
}

test "only the categories that say so are flaky or unknown" {
  category = each(Category.all)
  expect category.is_flaky() == category.name.contains("flaky")
  expect category.is_unknown() == category.name.contains("unknown")
}
