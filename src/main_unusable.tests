// How the commands refuse a pack that isn't usable.
import codec
import server/scenarios { read_file, read_file_bytes, run_command, write_file }
import ./drawn_levels { hall, pond, pond_sets }
import ./level { Level }
import ./level_csv
import ./main { files_and_folders, refusal, with_tool }
import ./packer { pack_levels }
import ./samples { Label, flat_pack, with_checksum }
import ./sets_file

table Name  | text: Str | is_fit: Bool {
  lower     | "a"       | true
  upper     | "A"       | true
  hidden    | ".a"      | true
  dots      | "..."     | true
  backslash | "a\\b"    | true
  empty     | ""        | false
  here      | "."       | false
  above     | ".."      | false
  below     | "a/b"     | false
  folder    | "a/"      | false
  nul       | "a\u{0}"  | false
}

fn from_hex(digits: Str) -> List<u8> { codec.from_hex(digits) else panic("it's hex") }

// Each command has to refuse the pack in the same words, whichever level it's asked for, and make
// or change no file or folder.
fn check_refused(packed: [u8], levels: [Str], message: Str) {
  with_tool(() => {
    write_file("mod.pack", packed)
    write_file("maps/camp.csv", "9\n")
    before = files_and_folders()
    commands = ["info", "variants", "exceptions"].map(command => "{command} mod.pack")
      + ["terrain mod.pack lost.csv"]
      + levels.map(level => "terrain mod.pack {level}")
      + ["back", "back --force", "maps", "maps --force"].map(out => "unpack mod.pack -o {out}")
    for command in commands {
      expect run_command(command) == refusal(message)
      expect files_and_folders() == before
    }
  })
}

test "a damaged pack is refused" with scenarios {
  with_tool(() => {
    packed = read_file_bytes("game.pack") else []
    write_file("cut.pack", packed[..packed.size - 1])
    expect run_command("unpack cut.pack -o back")
      == refusal("the pack is damaged: its checksum is wrong")
    expect run_command("unpack hall.csv -o back") == refusal("it isn't a pack of levels")
    expect read_file("back/pond.csv") is none
  })
}

test "a tiny pack that claims a huge level is refused" with scenarios {
  (digits, level, size) = each(
    (
      "544d553114387c5a495a61255c1a5d0c001c0706000f4b3f02010000001c1d454d507e3b6742",
      "pit1",
      "180420x238952",
    ),
    (
      "544d5531163878441c3a0e365f616d5b1a1b5b0c00485d28796b0001000012000010131d2f30",
      "mill1",
      "427445x157",
    ),
  )
  message = "the level {level} has too many cells: {size} is over 67108864"
  check_refused(from_hex(digits), [level], message)
}

test "a pack whose second level breaks the format is refused whole" with scenarios {
  // An exception in c3 names a tile beyond the palette.
  digits = "544d553119381859121751610b63616d702e6373764317036a6c463b5a0231481101254a3c141f1d234f"
  message = "the pack is damaged: it doesn't follow the format"
  check_refused(from_hex(digits), ["camp.csv", "c3"], message)
}

test "a pack whose variants are cut short, or go on too long, is refused whole" with scenarios {
  packed = pack_levels([level_csv.parse("camp.csv", pond)], sets_file.parse(pond_sets))
  contents = packed[..packed.size - 4]
  forged = with_checksum(each(copy contents[..contents.size - 1], contents + [u8(0)]))
  check_refused(forged, ["camp.csv"], "the pack is damaged: it doesn't follow the format")
}

test "a pack with two levels of one name is refused" with scenarios {
  digits = "544d5531203876042b1c56610b68616c6c68696c6c7c7c5140400b6363434b63633b383a02010e2c"
    + "63140127287b01465e3239"
  check_refused(from_hex(digits), ["hallhill"], "two levels are named hallhill")
}

test "a pack with a name that no file can have is refused" with scenarios {
  digits = "544d55311438462445605561092e2e2f726f61643206450e00612a290121392f06"
  message = "a level is named \"../road2\", which can't be a file's name"
  check_refused(from_hex(digits), ["../road2"], message)
}

test "a level's name can't lead out of the folder" with scenarios {
  with_tool(() => {
    name = each("../hall.csv", "/hall.csv", "..", "")
    write_file("evil.pack", pack_levels([Level { name, width: 1, height: 1, tiles: [0] }]))
    expect run_command("unpack evil.pack -o maps --force")
      == refusal("a level is named \"{name}\", which can't be a file's name")
    expect read_file("hall.csv") == hall
  })
}

test "under any two names, each level gets its own file or every command refuses" with scenarios {
  (first, second) = (each(Name.all), each(Name.all))
  packed = flat_pack([
    Label { name: "camp.csv" },
    Label { name: first.text, width: 2 },
    Label { name: second.text, width: 3 },
  ])
  with_tool(() => {
    write_file("mod.pack", packed)
    before = files_and_folders()
    results = [
      "info mod.pack",
      "variants mod.pack",
      "exceptions mod.pack",
      "terrain mod.pack camp.csv",
      "unpack mod.pack -o back --force",
    ].map(command => run_command(command))
    if first.is_fit and second.is_fit and first != second {
      expect results.all(result => result.exit_code == 0)
      expect read_file("back/{first.text}") == "0,0\n"
      expect read_file("back/{second.text}") == "0,0,0\n"
    } else {
      expect results.all(result => result.exit_code == 1 and result.stdout == "")
      expect files_and_folders() == before
    }
  })
}
