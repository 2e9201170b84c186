// What the cursors hold partway through a level.
part of vary

// Whether it has read the pick after those that it has used, which is `gap` cells past `place`.
spec fn Cursor.has_read(self, picked: Picked, place: Int) -> Bool {
  next = nth_pick(picked.bits, @picks.list(picked.choices.size), @done)
  @done >= @picks.count
    or (next.place == place + @gap
      and picked.choices.get(next.choice) == @tile
      and next.end == @position)
}

// Whether it has passed so many of the set's cells.
spec fn Cursor.is_at(self, picked: Picked, level: Size, place: Int) -> Bool {
  @picks == picked.in_level(level)
    and place >= 0
    and @done == picks_before(picked, @picks, place)
    and @has_read(picked, place)
}

// Whether each set's cursor has passed just that set's cells before this one.
spec fn are_at(
  cursors: [Cursor; max_sets],
  variants: Variants,
  level: Size,
  plain: [Tile],
  cell: Int,
) -> Bool {
  every number in 0..variants.picked.size {
    cursors[number].is_at(
      variants.picked[number],
      level,
      place_in_set(variants.sets, number, plain, cell),
    )
  }
}
