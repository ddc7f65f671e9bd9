// Steps in cutting a file into pieces, and in joining their weather.
part of pieces

spec fn has_gathered(blocks: [Block], first: Int, last: Int, rows: [Row]) -> Bool {
  is_merged_from(observed_in(blocks), observed_by(rows)) and spans(first, last, rows)
}

proof fn gathers_piece(
  blocks: [Block],
  first: Int,
  last: Int,
  rows: [Row],
  piece: Weather,
  more: [Row],
) {
  require has_gathered(blocks, first, last, rows), piece.is_made_of(more)

  claim has_gathered(
    blocks + piece.blocks,
    min(first, piece.span.first),
    max(last, piece.span.last),
    rows + more,
  )
}
