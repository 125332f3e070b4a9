type Offset = Int where 0 <= it < 12

fn between(ends: (Offset, Offset)) -> Span {
  Span { first: first_day + min(ends.0, ends.1), last: first_day + max(ends.0, ends.1) }
}

fn has_day(spans: [Span], day: Int) -> Bool { spans.any(span => span.first <= day <= span.last) }

test "merging and subtracting keep just the right days" (
  one: (Offset, Offset),
  ends: List<(Offset, Offset)>,
) {
  (whole, others) = (between(one), ends.map(pair => between(pair)))
  runs = merged(others)
  for at in 1..runs.size { expect runs[at - 1].last + 1 < runs[at].first }
  for day in first_day..first_day + 13 {
    expect has_day(runs, day) == has_day(others, day)
    expect has_day(whole.without(others), day)
      == (has_day([whole], day) and not has_day(others, day))
  }
}

expect all_time.without([all_time]).is_empty()
