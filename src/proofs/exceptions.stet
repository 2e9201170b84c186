// What the reader knows partway through a level's exceptions.
part of exceptions

// Whether just the exceptions before this bit have been read, and they follow the format.
pub spec fn Progress.is_at(self, position: Int, pack: Pack, list: Exceptions) -> Bool {
  last = nth_exception(pack, list, list.count - @left - 1)
  @cells == list.cells
    and @gap_order == list.gap_order
    and @left <= list.count
    and has_exceptions(pack, list, list.count - @left)
    and last.end == position
    and position <= 8 * pack.body.size
    and last.cell + 1 == @next
}

// If one exception breaks the format, the whole list does.
proof fn next_exception(pack: Pack, list: Exceptions, done: Int) {
  require done < list.count
  claim if has_exceptions(pack, list, list.count) { has_exceptions(pack, list, done + 1) }
}

proof fn short_exception(
  word: u64,
  body: [u8],
  position: Int,
  valid: Int,
  order: Order,
  tile_count: Choices,
) {
  spec zeros = word.trailing_zeros()
  spec rest = word >> (zeros + 1)
  spec gap = code_at(body, position, order)

  require code_size(word, order) + index_bits(tile_count) <= short_bits <= valid
  require word_matches(word, body, position, 0, valid)

  claim gap.end == position + code_size(word, order)
  claim gap.value == code_value(word, order) and gap.value < 1 << short_bits
  claim index_at(body, gap.end, tile_count).value
    == (rest >> (zeros + order)) & low_mask(index_bits(tile_count))

  code_matches(word, body, position, valid, order)
  low_bits.field_is_number(rest, body, position + zeros + 1, zeros + order, index_bits(tile_count))
}
