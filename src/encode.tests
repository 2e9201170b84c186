import ./codes { number_bits }
import ./level { Level }
import ./samples { pack_of }

test "a pack, worked by hand from FORMAT.md" {
  // Tile 0 is one kind. The other is 1, with 2 at its left edge and one stray 2 in the middle.
  level = Level { name: "a", width: 7, height: 1, tiles: [0, 2, 1, 2, 1, 1, 1] }
  front = [
    "00100 1 1 1",                  // three tiles: 0, and the next two numbers
    "011 1",                        // two kinds, whose codes have order 0
    "00 1 1",                       // tile 0's kind, with no rules
    "10 010 0000 1 01100 01 1",     // tile 1's kind, where shape 36 gives tile 2
    "010 1100 10000110",            // one level, named "a"
    "101100 100000 1001010000000",  // 7 by 1, in 20 bits
  ]
  body = [
    "1 100 010 01100",  // one cell of kind 0, and six of kind 1
    "010 111 01",       // one exception, which skips three cells and is tile 2
  ]
  expect encode(Survey.of([level]), Grouping { kinds: [0, 1, 1] })
    == pack_of(front.join(""), body.join(""))
}

test "the kinds' order gives their codes the fewest bits" (counts: List<u8>, copies: u8) {
  runs = counts.flat_map(count => List.filled(copies, Int(count)))
  bits_by_order = List.filled_by(16, order => {
    List.filled_by(runs.size, number => runs[number] * number_bits(number, order)).sum()
  })

  expect best_kind_order(runs) == bits_by_order.find_min_by(bits => bits)
}
