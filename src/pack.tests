import codec
import ./encode { encode }
import ./grouping { Grouping }
import ./level { Level }
import ./level_csv
import ./samples { pack_of, unpack_all, with_checksum }
import ./survey { Survey }

// Tiles 20 and 30 are one kind, which is 30 between fives and otherwise 20.
fn sample() -> List<u8> {
  row = [i32(-9), 20, -9].repeat(6) + [i32(5), 30, 5].repeat(3)
  levels = [
    Level { name: "first", width: row.size, height: 1, tiles: row },
    Level { name: "ç", width: 1, height: 2, tiles: [5, 5] },
  ]
  encode(Survey.of(levels), Grouping { kinds: [0, 1, 2, 2] })
}

test "a pack's palette, directory and rules read back" {
  packed = sample()
  pack = Pack.open(packed)
  expect pack.palette == [-9, 5, 20, 30]
  expect pack.levels.map(entry => (entry.name, entry.width, entry.height))
    == [("first", 27, 1), ("ç", 1, 2)]

  // By their runs, the kinds are numbered 20 and 30, then -9, and then 5.
  o = outside
  expect pack.rules.tile_for([o, o, o, 1, 0, 1, o, o, o]) == 20
  expect pack.rules.tile_for([o, o, o, 2, 0, 2, o, o, o]) == 30
  expect pack.rules.tile_for([o, o, o, 2, 0, 1, o, o, o]) == 20
  expect pack.rules.tile_for([2; 9]) == 5
}

fn refusal(packed: [u8]) -> Damaged? {
  _ = Pack.open(packed) catch problem { return problem }
  none
}

test "a pack with any bit flipped, or cut short anywhere, is refused" {
  packed = sample()
  for at in 0..packed.size {
    problem: Damaged = if at < 4 { :not_a_pack } else { :bad_checksum }
    expect refusal(packed[..at]) == problem
    for bit in 0..8 {
      var flipped = copy packed
      flipped[at] ^= u8(1) << bit
      expect refusal(flipped) == problem
    }
  }
}

test "a front that breaks the format is refused, even with the right checksum" {
  expect Pack.open(pack_of("1 1 1 1", "")).levels.is_empty()
  expect Pack.open(pack_of("1 1 1 1", "1")) fails :malformed  // a body that no level uses
  expect Pack.open(pack_of("1 1 1 1 0000 00000000", "")) fails :malformed  // a spare byte
  expect Pack.open(pack_of("1 010 1 1 1 1", "")) fails :malformed  // more kinds than tiles
  expect Pack.open(pack_of("010 1 010 1 010 0000 1 10001 1 1", "")) fails :malformed  // shape 47
  expect Pack.open(with_checksum("TMU1\t")) fails :malformed  // a front that isn't there
}

const lakes: [u8] = embed "../examples/lakes.csv"
const meadow: [u8] = embed "../examples/meadow.csv"
const ruins: [u8] = embed "../examples/ruins.csv"

// What `pack examples/*.csv` once wrote. Games keep such packs, so never write this one again.
const kept_pack = """
  544d55316f200516c883b4aa8eacbafa0fd655c94851b11262f007f722e323e424e525a626877d828e929ea2aab2bec2
  244b6b8babcb2be3941453517e9df57657dfe0e3c3c2e1a765943231d8c2d6cae65cc6e6ec7cdec6a2b4958591bdddb9
  8ccdd9f9bc37c490ab4b739b73199bb3f379d7098544b2542d91a25652b544864425d1ebad7a128d4cafb6d28d44b2ad
  d248e5da5632c952ad54b2442d95adf652b149c4a7869544829a2dd5abd952ad44b654473212e932a554b65429912fc1
  524ae44bb4346a144a686b126090e746e846e84668139b4d7416d1595434d158c420119d447412d149c42613993a5cc5
  4052a9f149c42615054929159954046a29952fd548a5d02b82d1d22ff54bfd1257af25b2a55aa954b9563251ae964b94
  4a90ea94043547aa918842e2e5e2500bc9a8e4e292b3c8b32da4c622cfb692188b3cdb4a622cf26c1b96c622f8552354
  a393884d2636a9c86432bd35e12c003c858d02
  """

test "a pack that was written earlier still gives its levels" {
  packed = codec.from_hex(kept_pack.replace("\n", "")) else panic("it's hex")
  expect unpack_all(packed) == [
    level_csv.parse("lakes.csv", lakes),
    level_csv.parse("meadow.csv", meadow),
    level_csv.parse("ruins.csv", ruins),
  ]
}

const courts: [u8] = embed "../examples/variants/courts.csv"

// The same for examples/variants/. It begins with TMU2, so a program from before sets refuses it.
const kept_pack_with_sets = """
  544d55323cb0810512c4328b9555ec83da0c2d2a4ae8b0c48b7808d1c29f91a4556ba62d372cde189d42b5f2f6ebf8ec
  3ad82c65ecad4e8e6ece656ccecee75d26abd712d952ad54aa5c2b992857cb254a2548752c096a8e54231185c4cbc5a1
  169251c9c5256791675b488d459e6d25311679b695c458e4d9265804bf6a846a7412b1c9c4261513c9c964ea440f4200
  3bb50430e86985cf43fe639e0d016efaac65124f9ffb946967bca2d6e59aed5d9c0a01c624a54cf7c13db189a3efd8b1
  10b40d3a4ebad97129f3640fa85255ec90b96442654160a8e38ad725017d07c7d6b244c61673138a4600fd902ac50acb
  23799fcd19acf4a3c9cb6f0d2cd586cbe33d1089fbf38e479b1ab22cf57c3a010c5de175e7c3de4e7e39b90d74db1b19
  9962ad149cd4be3563cfe8bc5a8f847602e295e8feca6f9d0076bbe0d8582064e2ecd522c71b31a28145e21e51643447
  2e7d1acb65035d554865df21367537b26890046adcbab7f1781e27417db74bc61760d77db623cd75f77ea802b50216cf
  ea18
  """

test "a pack with sets that was written earlier still gives its level" {
  packed = codec.from_hex(kept_pack_with_sets.replace("\n", "")) else panic("it's hex")
  expect unpack_all(packed) == [level_csv.parse("courts.csv", courts)]
}
