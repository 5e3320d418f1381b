part of withholding

spec fn is_unsafe(is_withheld: [Bool], risks: Risks) -> Bool {
  leaks.cuts_cells(is_withheld, risks.parts, risks.counts, risks.minimum)
    or overlaps.cuts_any(is_withheld, risks.others, risks.minimum)
}

// Whether the only change is that some of the candidates are printed.
spec fn prints_only(candidates: [Size], before: [Bool], after: [Bool]) -> Bool {
  after.size == before.size and every group, withheld in after {
    withheld == before[group] or (not withheld and candidates.has(group))
  }
}

proof fn printing_keeps_risks(is_withheld: [Bool], fewer: [Bool], risks: Risks) {
  require leaks.prints_more(is_withheld, fewer, risks.counts, risks.minimum)
  claim if is_unsafe(is_withheld, risks) { is_unsafe(fewer, risks) }

  leaks.printing_keeps_leak(is_withheld, fewer, risks.parts, risks.counts, risks.minimum)
}

proof fn unsafe_subtraction_clashes(
  breakdown: Breakdown,
  is_withheld: [Bool],
  counts: [Int],
  context: Context,
) {
  require context.has_counts(breakdown, counts), is_withheld.size == counts.size
  require context.earlier.size > 0, clashes.can_compare_all(context)

  spec group_of = breakdowns.placement(breakdown, context.groupings)
  claim is_safe_to_subtract(counts, is_withheld, context.minimum)
    or clashes.clashes_with_any(group_of, is_withheld, context)

  Context { answers, groupings, earlier, minimum } = context
  if clashes.as_compared(earlier[0], pieces.printed_subtotals(earlier), groupings) is some(other) {
    clashes.too_few_withheld_clash(group_of, is_withheld, counts, other, answers, minimum)
  }
}
