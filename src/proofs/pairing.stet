// Why pairing neither drops a covered line nor counts one twice.

part of pairing

pub proof fn carried_back(point: Point, side: Side, change: Change) {
  claim if carried(point, side, change) is some(there) {
    carried(there, side.other(), change) == point
  }
}

spec fn is_covered_across(point: Point, side: Side, change: Change, other_runs: [Run]) -> Bool {
  carried(point, side, change) is some(there) and always_ran(there, other_runs)
}

spec fn comes_from(point: Point, olds: [Point], change: Change) -> Bool {
  carried(point, :after, change) is some(origin) and olds.has(origin)
}

proof fn covered_origin_is_listed(point: Point, change: Change, before: [Run], measure: Measure) {
  claim if point.measure() == measure and is_covered_across(point, :after, change, before) {
    comes_from(point, listed_points(before, measure).keys(), change)
  }
}

spec fn are_distinct(points: [Point]) -> Bool {
  every j in 0..points.size {
    every i in 0..j { points[i] != points[j] }
  }
}

// Each covered new point either comes from exactly one of the old points, or from none of them.
proof fn each_is_counted_once(olds: [Point], news: [Point], change: Change, after: [Run]) {
  require are_distinct(olds), are_distinct(news)
  require every point in olds {
    if carried(point, :before, change) is some(there) and always_ran(there, after) {
      news.has(there)
    }
  }

  claim olds.count(point => is_covered_across(point, :before, change, after))
      + news.count(point => always_ran(point, after) and not comes_from(point, olds, change))
    == news.count(point => always_ran(point, after))

  last = olds.last() else return
  earlier = olds[..olds.size - 1]
  each_is_counted_once(earlier, news, change, after)
  carried_back(last, :before, change)
  prove every point in news {
    comes_from(point, olds, change)
      == (comes_from(point, earlier, change) or carried(last, :before, change) == point)
  }

  if carried(last, :before, change) is some(there)
      and always_ran(there, after)
      and news.find(there) is some(at) {
    count_differs_at(
      news,
      at,
      point => always_ran(point, after) and not comes_from(point, earlier, change),
      point => always_ran(point, after) and not comes_from(point, olds, change),
    )
  }
}
