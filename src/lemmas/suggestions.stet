// Why only one list has just the likeliest new birds.
part of suggestions

pub proof fn only_one_likeliest_list(
  a: [Suggestion],
  b: [Suggestion],
  reports: [Report],
  seen: [Species],
  count: Count,
) {
  require are_likeliest(a, reports, seen, count), are_likeliest(b, reports, seen, count)

  claim a == b

  lists_begin_alike(a, b, reports, seen, count, max(a.size, b.size))
}

proof fn lists_begin_alike(
  a: [Suggestion],
  b: [Suggestion],
  reports: [Report],
  seen: [Species],
  count: Count,
  size: Int,
) {
  require are_likeliest(a, reports, seen, count), are_likeliest(b, reports, seen, count)
  require 0 <= size <= max(a.size, b.size)
  decreases size

  claim size <= a.size and size <= b.size and every i in 0..size { a[i] == b[i] }

  if size > 0 {
    lists_begin_alike(a, b, reports, seen, count, size - 1)
    if size <= a.size { next_ranks_as_high(a, b, reports, seen, count, size - 1) }

    // Each list's next bird ranks as high as the other's, so they're the same bird.
    if size <= b.size { next_ranks_as_high(b, a, reports, seen, count, size - 1) }
  }
}

proof fn next_ranks_as_high(
  a: [Suggestion],
  b: [Suggestion],
  reports: [Report],
  seen: [Species],
  count: Count,
  at: Int,
) {
  require are_likeliest(a, reports, seen, count), are_likeliest(b, reports, seen, count)
  require 0 <= at < a.size, at <= b.size, every i in 0..at { a[i] == b[i] }

  claim at < b.size and (b[at] == a[at] or b[at].ranks_above(a[at].species, a[at].chance))
}
