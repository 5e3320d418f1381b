part of clashes

spec fn is_unsafe(is_withheld: [Bool], risks: Risks) -> Bool {
  cuts_cells(is_withheld, risks.parts, risks.counts, risks.minimum)
    or overlaps.cuts_any(is_withheld, risks.others, risks.minimum)
}

// Whether the only change is that some of the candidates are printed.
spec fn prints_only(candidates: [Size], before: [Bool], after: [Bool]) -> Bool {
  after.size == before.size and every group, withheld in after {
    withheld == before[group] or (not withheld and candidates.has(group))
  }
}

proof fn printing_keeps_risks(is_withheld: [Bool], fewer: [Bool], risks: Risks) {
  require prints_more(is_withheld, fewer, risks.counts, risks.minimum)
  claim if is_unsafe(is_withheld, risks) { is_unsafe(fewer, risks) }

  printing_keeps_leak(is_withheld, fewer, risks.parts, risks.counts, risks.minimum)
}
