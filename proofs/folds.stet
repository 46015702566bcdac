// Why a chunk that takes a tail still keeps the rules. Nothing here is compiled.

part of seams

// The chunk now ends with its section, and no allowed start led to so strong a cut.
proof fn Survey.fold_keeps_rules(
  self,
  chunk: Chunk,
  before: Chunk,
  tail: Chunk,
  earliest: Int,
  limits: Limits,
) {
  require is_as_cut(before, @sizes, @strengths, limits, earliest)
  require is_as_cut(tail, @sizes, @strengths, limits, before.start)
  require is_foldable(before, tail, @sizes, @strengths, limits)
  require is_fold_of(chunk, before, tail, @sizes, limits)
  require keeps_limit(chunk, @sizes, limits) and chunk.section == before.section
  claim took_tail(chunk, @sizes, @strengths, limits, earliest)
  claim is_well_cut(chunk, @sizes, @strengths, limits, earliest)
}
