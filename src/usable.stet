// What the command asks of a whole pack before it uses any of it. A game doesn't have to.
import ./pack { Pack }

pub spec fn is_usable(pack: Pack) -> Bool {
  every entry in pack.levels { entry.width * entry.height <= 8192 * 8192 }
}

pub fn open_usable(packed: [u8]) -> Pack {
  claim succeeds == (Pack.open(packed) returns pack and is_usable(pack))
  claim if succeeds { is_usable(result) }

  Pack.open(packed)
}
