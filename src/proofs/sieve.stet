part of sieve

// If one error is enough to be picked, then a group's flags cover every word that has any.
spec fn flags_errors(counts: [Count], least: u8, group: Int, flags: u64) -> Bool {
  0 <= group
    and (group + 1) * group_words <= counts.size
    and (least > 1
      or every k in 0..group_words { has_bit(flags, k) or counts[group * group_words + k] == 0 })
}

proof fn passes_clean_words(
  counts: [Count],
  least: u8,
  group: Int,
  flags: u64,
  from: Int,
  to: Int,
) {
  require flags_errors(counts, least, group, flags), 0 <= from <= to <= group_words
  require every k in from..to { not has_bit(flags, k) }
  claim if least <= 1 {
    counts[..group * group_words + to].sum() == counts[..group * group_words + from].sum()
  }

  if from < to {
    passes_clean_words(counts, least, group, flags, from, to - 1)
  }
}

// The group's `flags` are listed up to item `to`, but for those that are `left`. They'll end at
// `size`.
spec fn is_listed(
  counts: [Count],
  least: u8,
  group: Int,
  flags: u64,
  left: u64,
  picked: [u16],
  to: Int,
  size: Int,
) -> Bool {
  next = left.trailing_zeros()
  flags_errors(counts, least, group, flags)
    and 0 <= to <= picked.size
    and 0 <= size
    and left.count_ones() == max(size - to, 0)
    and (every k in next..group_words { has_bit(left, k) == has_bit(flags, k) })
    and (every i in 0..min(to, size) { picked[i] < (group + 1) * group_words })
    and (least > 1
      or errors_in(counts, picked, min(to, size)) == counts[..group * group_words + next].sum())
}

proof fn lists_one_more(
  counts: [Count],
  least: u8,
  group: Int,
  flags: u64,
  left: u64,
  before: [u16],
  picked: [u16],
  to: Int,
  size: Int,
) {
  require is_listed(counts, least, group, flags, left, before, to, size)
  require to < picked.size, picked.size == before.size, picked[..to] == before[..to]
  require picked[to] == group * group_words + left.trailing_zeros()
  claim is_listed(
    counts,
    least,
    group,
    flags,
    masks.clear_first_set_bit(left),
    picked,
    to + 1,
    size,
  )

  prove picked[..min(to, size)] == before[..min(to, size)]

  if left != 0 {
    rest = masks.clear_first_set_bit(left)
    prove rest.count_ones() == left.count_ones() - 1
    prove rest.trailing_zeros() > left.trailing_zeros()
    passes_clean_words(
      counts,
      least,
      group,
      flags,
      left.trailing_zeros() + 1,
      rest.trailing_zeros(),
    )
    prove errors_in(counts, picked, to + 1) == errors_in(counts, picked, to) + counts[picked[to]]
  }
}
