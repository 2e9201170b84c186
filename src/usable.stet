// What the command asks of a whole pack before it uses any of it. A game doesn't have to.
import system
import ./level { Side }
import ./meaning { is_valid }
import ./pack { Pack }
import ./unpack { check_level }

const max_cells = 1 << 26

pub type Unusable =
  | too_many_cells(name: Text, width: Side, height: Side)
  | bad_name(Text)
  | repeated_name(Text)

pub Unusable is Shown {
  fn text(self) -> LogLine {
    system.unquoted_line(match self {
      :too_many_cells(name, width, height) =>
        "the level {name} has too many cells: {width}x{height} is over {max_cells}"
      :bad_name(name) => "a level is named \"{name}\", which can't be a file's name"
      :repeated_name(name) => "two levels are named {name}"
    })
  }
}

// Whether every level is small enough, follows the format, and has a file's name of its own.
pub spec fn is_usable(pack: Pack) -> Bool {
  every at in 0..pack.levels.size { is_usable_at(pack, at) }
}

spec fn is_usable_at(pack: Pack, at: Int) -> Bool {
  entry = pack.levels.get(at) else return false
  is_within_limit(entry.width, entry.height)
    and is_valid(pack, entry)
    and is_file_name(entry.name)
    and every earlier in 0..at { pack.levels[earlier].name != entry.name }
}

pub spec fn is_within_limit(width: Int, height: Int) -> Bool { width * height <= 67_108_864 }

pub spec fn is_file_name(name: Str) -> Bool {
  name != ""
    and name != "."
    and name != ".."
    and every byte in name.bytes { byte != '/' and byte != 0 }
}

pub fn open_usable(packed: [u8]) -> Pack {
  claim succeeds == (Pack.open(packed) returns pack and is_usable(pack))
  claim if succeeds { is_usable(result) }

  pack = Pack.open(packed)
  var names = Set<Text>()
  for at, entry in pack.levels {
    invariant every name: Text {
      names.has(name) == any earlier in 0..at { pack.levels[earlier].name == name }
    }

    // Each level so far has passed.
    invariant every done in 0..at { is_usable_at(pack, done) }

    add_name(edit names, entry.name)
    check_size(entry.name, entry.width, entry.height)
    check_level(pack, entry)
  }

  pack
}

// `names` has those of the earlier levels.
pub fn add_name(edit names: Set<Text>, name: Str) fails Unusable {
  claim succeeds == (is_file_name(name) and not (old names).has(name))
  claim if succeeds {
    every other: Text {
      names.has(other) == ((old names).has(other) or other == name)
    }
  }

  if name is "" | "." | ".." or name.has('/') or name.has(0) { fail :bad_name(name) }
  if names.has(name) { fail :repeated_name(name) }
  names.add(name)
}

pub fn check_size(name: Str, width: Side, height: Side) fails Unusable {
  if width * height > max_cells { fail :too_many_cells(name, width, height) }
}
