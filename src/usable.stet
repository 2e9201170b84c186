// What the command asks of a whole pack before it uses any of it. A game doesn't have to.
import system
import ./level { Side }
import ./meaning { is_valid }
import ./pack { Pack }
import ./unpack { check_level }

const max_cells = 1 << 26

pub type Unusable = too_many_cells(name: Text, width: Side, height: Side)

pub Unusable is Shown {
  fn text(self) -> LogLine {
    system.unquoted_line(match self {
      :too_many_cells(name, width, height) =>
        "the level {name} has too many cells: {width}x{height} is over {max_cells}"
    })
  }
}

pub spec fn is_usable(pack: Pack) -> Bool {
  every at, entry in pack.levels {
    entry.width * entry.height <= 8192 * 8192
      and is_valid(pack, entry)
      and is_file_name(entry.name)
      and every earlier in 0..at { pack.levels[earlier].name != entry.name }
  }
}

pub spec fn is_file_name(name: Str) -> Bool {
  name != ""
    and name != "."
    and name != ".."
    and every byte in name.bytes { byte != '/' and byte != 0 }
}

pub fn open_usable(packed: [u8]) -> Pack {
  claim succeeds == (Pack.open(packed) returns pack and is_usable(pack))
  claim if succeeds { is_usable(result) }

  pack = Pack.open(packed)
  for entry in pack.levels {
    check_size(entry.name, entry.width, entry.height)
    check_level(pack, entry)
  }

  pack
}

pub fn check_size(name: Str, width: Side, height: Side) fails Unusable {
  if width * height > max_cells { fail :too_many_cells(name, width, height) }
}
