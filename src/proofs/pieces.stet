// Steps in cutting a file into pieces, and in joining their weather.
part of pieces

proof fn piece_in_place(text: [u8], start: Size, piece_bytes: PieceBytes) {
  require start <= text.size

  spec end = next_line(text, min(start + piece_bytes, text.size))
  claim next_line(text, start) <= end
    and lines_of(text[start..], piece_bytes) == text[next_line(text, start)..end]

  prove start + next_line(text[start..], 0) == next_line(text, start)
  prove start + next_line(text[start..], min(piece_bytes, text.size - start)) == end
}

spec fn has_gathered(blocks: [Block], first: Int, last: Int, rows: [Row]) -> Bool {
  is_merged_from(observed_in(blocks), observed_by(rows))
    and if rows.is_empty() {
      first == Int.max_value() and last == Int.min_value()
    } else {
      is_span_of(first, last, rows)
    }
}

proof fn gathers_piece(
  blocks: [Block],
  first: Int,
  last: Int,
  rows: [Row],
  piece: Weather,
  more: [Row],
) {
  require has_gathered(blocks, first, last, rows), piece.is_made_of(more)

  claim has_gathered(
    blocks + piece.blocks,
    min(first, piece.span.first),
    max(last, piece.span.last),
    rows + more,
  )

  prove identical(observed_in(blocks + piece.blocks), observed_in(blocks) + piece.observed())

  rows_add_up(observed_in(blocks), rows, piece.observed(), more)
}
