// These tests run the real main on a simulated machine.
import codec
import sim
import server/scenarios {
  CommandResult, check_all_or_nothing, check_concurrent, main_host, read_file, read_file_bytes,
  run_command, write_file,
}
import ./samples { Label, flat_pack, with_checksum }

const pond = "1,1,1,1\n1,20,21,1\n1,22,23,-1\n"
const hall = "7\n8\n7\n"

// Starts with two levels, and a pack of them both.
fn with_tool(scene: fn()) {
  files = [("maps/pond.csv", pond.bytes), ("hall.csv", hall.bytes)]
  scenarios.run(main, autostart: false, files: files, () => {
    expect run_command("pack maps/pond.csv hall.csv -o game.pack").exit_code == 0
    scene()
  })
}

fn refusal(message: Str) -> CommandResult {
  CommandResult { exit_code: 1, stderr: "unpaint: {message}\n" }
}

test "levels are packed, and come back under their names" with scenarios {
  with_tool(() => {
    result = run_command("pack hall.csv maps/pond.csv -o game.pack")
    size = read_file_bytes("game.pack")?.size else 0
    expect result == CommandResult { stderr: "packed 15 cells into {size} bytes\n" }
    expect run_command("unpack game.pack -o back/again") == CommandResult {}
    expect read_file("back/again/pond.csv") == pond and read_file("back/again/hall.csv") == hall
  })
}

test "a level is known by its file's name alone, however it was spelled" with scenarios {
  void = "\u{feff}-1,-1,-1,-1,\r\n-1, -1,\t-1,-1,\r\n-1,-1,-1,-1\r\n\r\n"
  with_tool(() => {
    write_file("maps/void.csv", void)
    result = run_command("pack maps/void.csv -o g.pack --exceptions ./g.pack")
    expect result.exit_code == 2 and result.stdout == ""
    expect result.stderr.ends_with("the list of exceptions would replace the pack itself\n")

    // The pack was saved all the same.
    expect run_command("info g.pack") == CommandResult {
      stdout: """
        kind  cells  tiles  commonest
           0     12      1  -1

        level     size  exceptions  bytes
        void.csv   4x3           0      1

        """,
    }

    expect run_command("terrain g.pack maps/void.csv")
      == refusal("the pack has no level named maps/void.csv")
    expect run_command("unpack g.pack -o maps")
      == refusal("void.csv is already there, and only --force replaces it")
    expect read_file("maps/void.csv") == void
  })
}

test "packing that's refused makes or changes no file" with scenarios {
  (arguments, message) = each(
    ("-o a.csv b.csv", "a.csv isn't a pack, so it won't be replaced"),
    ("east/a.csv west/a.csv -o g.pack", "two levels are named a.csv"),
    ("uneven.csv -o g.pack", "uneven.csv: line 2: expected 3 tiles, but found 2"),
  )
  with_tool(() => {
    write_file("a.csv", "1,2\n3,4\n")
    write_file("b.csv", "5,6\n")
    write_file("east/a.csv", "1,2\n")
    write_file("west/a.csv", "3,4\n")
    write_file("uneven.csv", "1,2,3\n4,5\n")
    before = files_and_folders()
    expect run_command("pack {arguments}") == refusal(message)
    expect files_and_folders() == before
  })
}

test "bad levels are refused, and nothing is written" with scenarios {
  with_tool(() => {
    write_file("maps/hall.csv", "1,2\n3\n")
    expect run_command("pack maps/hall.csv -o new.pack")
      == refusal("maps/hall.csv: line 2: expected 2 tiles, but found 1")
    expect run_command("pack hall.csv maps/hall.csv -o new.pack")
      == refusal("two levels are named hall.csv")
    expect run_command("pack lost.csv -o new.pack")
      == CommandResult { exit_code: 2, stderr: "unpaint: \"lost.csv\": no such file or folder\n" }
    expect run_command("pack -o new.pack").exit_code == 2
    expect read_file_bytes("new.pack") is none
  })
}

test "packing never writes over a level" with scenarios {
  with_tool(() => {
    expect run_command(each("pack hall.csv -o hall.csv", "pack -o hall.csv maps/pond.csv"))
      == refusal("hall.csv isn't a pack, so it won't be replaced")
    expect read_file("hall.csv") == hall
  })
}

test "unpacking replaces a level only if it's forced to, and never the pack" with scenarios {
  with_tool(() => {
    write_file("hall.csv", "9\n")
    expect run_command("unpack game.pack -o .")
      == refusal("hall.csv is already there, and only --force replaces it")
    expect read_file("hall.csv") == "9\n" and read_file("pond.csv") is none
    expect run_command("unpack game.pack -o . --force") == CommandResult {}
    expect read_file("hall.csv") == hall

    expect run_command("pack maps/pond.csv -o new.pack").exit_code == 0
    write_file("pond.csv", read_file_bytes("new.pack") else [])
    expect run_command("unpack pond.csv -o . --force")
      == refusal("the level pond.csv would replace the pack itself")
  })
}

test "a damaged pack is refused" with scenarios {
  with_tool(() => {
    packed = read_file_bytes("game.pack") else []
    write_file("cut.pack", packed[..packed.size - 1])
    expect run_command("unpack cut.pack -o back")
      == refusal("the pack is damaged: its checksum is wrong")
    expect run_command("unpack hall.csv -o back") == refusal("it isn't a pack of levels")
    expect read_file("back/pond.csv") is none
  })
}

test "a level's name can't lead out of the folder" with scenarios {
  with_tool(() => {
    name = each("../hall.csv", "/hall.csv", "..", "")
    write_file("evil.pack", pack_levels([Level { name, width: 1, height: 1, tiles: [0] }]))
    expect run_command("unpack evil.pack -o maps --force")
      == refusal("a level is named \"{name}\", which can't be a file's name")
    expect read_file("hall.csv") == hall
  })
}

test "info and terrain show what was found" with scenarios {
  with_tool(() => {
    // Tile 21 is the left edge of tile 20, whatever it's beside, and 29 was placed by hand.
    write_file(
      "lake.csv",
      "1,1,21,20,20\n".repeat(9) + "1,1,21,29,20\n" + "2,2,21,20,20\n".repeat(10),
    )
    expect run_command("pack lake.csv -o lake.pack").exit_code == 0
    expect run_command("terrain lake.pack lake.csv")
      == CommandResult { stdout: "1,1,0,0,0\n".repeat(10) + "2,2,0,0,0\n".repeat(10) }
    expect run_command("info lake.pack").stdout == """
      kind  cells  tiles  commonest
         0     60      3  20 21 29
         1     20      1  1
         2     20      1  2

      level     size  exceptions  bytes
      lake.csv  5x20           1     27

      """
    expect run_command("terrain lake.pack hall.csv")
      == refusal("the pack has no level named hall.csv")
  })
}

test "whatever fails, the pack is the old one or the new one" with scenarios {
  with_tool(() => check_all_or_nothing("pack hall.csv -o game.pack"))
}

table Concurrent | arguments: Str {
  pack_hall      | "pack hall.csv -o game.pack"
  pack_pond      | "pack maps/pond.csv -o game.pack"
}

test "a pack that's being replaced is read or written whole" (first: Concurrent) with scenarios {
  second = each("pack maps/pond.csv hall.csv -o game.pack", "unpack game.pack -o back")
  with_tool(() => check_concurrent(first.arguments, second))
}

test "of two packs that are unpacked into one folder, the later is refused" with scenarios {
  with_tool(() => {
    write_file("maps/hall.csv", "9\n")
    expect run_command("pack hall.csv -o old.pack").exit_code == 0
    expect run_command("pack maps/hall.csv -o new.pack").exit_code == 0
    check_concurrent("unpack old.pack -o back", "unpack new.pack -o back")
  })
}

// Saves a level as a careful editor would, and returns false if the name is taken.
fn save_by_hand(path: Str) -> Bool {
  if read_file_bytes(path) is not none { return false }
  write_file(path, "9\n")
  true
}

test "a level that's saved at any moment of a command is kept" with scenarios {
  (command, path) = each(
    ("pack hall.csv -o new.csv", "new.csv"),
    ("pack hall.csv -o game.pack --exceptions new.csv", "new.csv"),
    ("unpack game.pack -o back", "back/pond.csv"),
    ("unpack game.pack -o back", "back/hall.csv"),
  )
  last_operation = 60
  operation = each(1..=last_operation)
  with_tool(() => {
    (result, is_saved) = sim.pause_at_file_operation(
      operation,
      1m,
      () => run_command(command),
      _ => save_by_hand(path),
    )
    if operation == last_operation { expect is_saved is none }  // So none was left out.
    if is_saved == true {
      expect read_file(path) == "9\n" and result.exit_code == 1
    } else {
      expect result.exit_code == 0
    }
  })
}

test "two runs can both pack into a file that isn't there yet" with scenarios {
  with_tool(() => check_concurrent("pack hall.csv -o new.pack", "pack maps/pond.csv -o new.pack"))
}

fn from_hex(digits: Str) -> List<u8> { codec.from_hex(digits) else panic("it's hex") }

fn files_and_folders() -> (Map<Text, List<u8>>, Map<Text, Bool>) {
  main_host().edit_disk(disk => (disk.files, disk.folders))
}

// Each command has to refuse the pack in the same words, whichever level it's asked for, and make
// or change no file or folder.
fn check_refused(packed: [u8], levels: [Str], message: Str) {
  with_tool(() => {
    write_file("mod.pack", packed)
    write_file("maps/camp.csv", "9\n")
    before = files_and_folders()
    commands = ["info", "variants", "exceptions"].map(command => "{command} mod.pack")
      + ["terrain mod.pack lost.csv"]
      + levels.map(level => "terrain mod.pack {level}")
      + ["back", "back --force", "maps", "maps --force"].map(out => "unpack mod.pack -o {out}")
    for command in commands {
      expect run_command(command) == refusal(message)
      expect files_and_folders() == before
    }
  })
}

test "a tiny pack that claims a huge level is refused" with scenarios {
  (digits, level, size) = each(
    (
      "544d553114387c5a495a61255c1a5d0c001c0706000f4b3f02010000001c1d454d507e3b6742",
      "pit1",
      "180420x238952",
    ),
    (
      "544d5531163878441c3a0e365f616d5b1a1b5b0c00485d28796b0001000012000010131d2f30",
      "mill1",
      "427445x157",
    ),
  )
  message = "the level {level} has too many cells: {size} is over 67108864"
  check_refused(from_hex(digits), [level], message)
}

test "a pack whose second level breaks the format is refused whole" with scenarios {
  // An exception in c3 names a tile beyond the palette.
  digits = "544d553119381859121751610b63616d702e6373764317036a6c463b5a0231481101254a3c141f1d234f"
  message = "the pack is damaged: it doesn't follow the format"
  check_refused(from_hex(digits), ["camp.csv", "c3"], message)
}

test "a pack with two levels of one name is refused" with scenarios {
  digits = "544d5531203876042b1c56610b68616c6c68696c6c7c7c5140400b6363434b63633b383a02010e2c"
    + "63140127287b01465e3239"
  check_refused(from_hex(digits), ["hallhill"], "two levels are named hallhill")
}

test "a pack with a name that no file can have is refused" with scenarios {
  digits = "544d55311438462445605561092e2e2f726f61643206450e00612a290121392f06"
  message = "a level is named \"../road2\", which can't be a file's name"
  check_refused(from_hex(digits), ["../road2"], message)
}

table Name  | text: Str | is_fit: Bool {
  lower     | "a"       | true
  upper     | "A"       | true
  hidden    | ".a"      | true
  dots      | "..."     | true
  backslash | "a\\b"    | true
  empty     | ""        | false
  here      | "."       | false
  above     | ".."      | false
  below     | "a/b"     | false
  folder    | "a/"      | false
  nul       | "a\u{0}"  | false
}

test "under any two names, each level gets its own file or every command refuses" with scenarios {
  (first, second) = (each(Name.all), each(Name.all))
  packed = flat_pack([
    Label { name: "camp.csv" },
    Label { name: first.text, width: 2 },
    Label { name: second.text, width: 3 },
  ])
  with_tool(() => {
    write_file("mod.pack", packed)
    before = files_and_folders()
    results = [
      "info mod.pack",
      "variants mod.pack",
      "exceptions mod.pack",
      "terrain mod.pack camp.csv",
      "unpack mod.pack -o back --force",
    ].map(command => run_command(command))
    if first.is_fit and second.is_fit and first != second {
      expect results.all(result => result.exit_code == 0)
      expect read_file("back/{first.text}") == "0,0\n"
      expect read_file("back/{second.text}") == "0,0,0\n"
    } else {
      expect results.all(result => result.exit_code == 1 and result.stdout == "")
      expect files_and_folders() == before
    }
  })
}

const pond_sets = "random 21,20\nrepeat 2x1 -1,22\nrandom 900,901\n"

test "a pack holds its sets, and replaces or is replaced by one without" with scenarios {
  with_tool(() => {
    write_file("sets.txt", pond_sets)
    expect run_command("pack maps/pond.csv --variants sets.txt -o game.pack").exit_code == 0
    write_file("sets.txt", "")
    expect run_command("variants game.pack") == CommandResult { stdout: pond_sets }
    expect run_command("unpack game.pack -o back") == CommandResult {}
    expect read_file("back/pond.csv") == pond

    expect run_command("pack maps/pond.csv -o game.pack").exit_code == 0
    expect run_command("variants game.pack") == CommandResult {}
  })
}

test "a file of no sets changes nothing" with scenarios {
  with_tool(() => {
    write_file("sets.txt", each("", " \r\n\n"))
    expect run_command("pack maps/pond.csv hall.csv --variants sets.txt -o new.pack").exit_code == 0
    expect read_file_bytes("new.pack") == read_file_bytes("game.pack")
  })
}

test "bad sets are refused, and the output is left alone" with scenarios {
  command = "pack a.csv --variants sets.txt -o {each("a.pack", "game.pack")}"
  with_tool(() => {
    write_file("a.csv", "1,2\n3,4\n")
    expect run_command(command)
      == CommandResult { exit_code: 2, stderr: "unpaint: \"sets.txt\": no such file or folder\n" }
    for (sets, message) in [
      ("random 1,2\n\nrepeat 2x1 3,2\n", "line 3: tile 2 is already in another set"),
      ("random 8,9\nrepeat 2x2 1,2,3\n", "line 2: expected 4 tiles, but found 3"),
    ] {
      write_file("sets.txt", sets)
      before = files_and_folders()
      expect run_command(command) == refusal("sets.txt: {message}")
      expect files_and_folders() == before
    }
  })
}

test "a pack whose variants are cut short, or go on too long, is refused whole" with scenarios {
  packed = pack_levels([level_csv.parse("camp.csv", pond)], sets_file.parse(pond_sets))
  contents = packed[..packed.size - 4]
  forged = with_checksum(each(copy contents[..contents.size - 1], contents + [u8(0)]))
  check_refused(forged, ["camp.csv"], "the pack is damaged: it doesn't follow the format")
}

const field = """
  46,48,48,47,48,48,47,46,47,46,46,48,46,47,46,47
  47,48,134,142,142,142,142,126,47,46,48,48,47,46,47,47
  47,47,136,147,146,147,146,128,46,47,46,134,142,142,126,47
  47,48,136,146,147,146,147,128,48,48,47,136,147,146,128,46
  46,48,136,147,146,147,146,128,46,46,46,136,146,147,128,46
  46,47,107,112,112,112,112,104,47,47,47,107,112,112,104,47
  47,48,47,47,47,46,47,48,47,46,48,48,47,47,48,47
  46,48,48,47,47,48,46,48,47,48,47,47,46,47,48,48

  """

const court = """
  46,48,48,47,48,47,47,46,46,46,46,46,46,46
  47,134,142,142,142,142,142,142,142,142,126,46,46,47
  48,136,146,147,146,147,146,147,146,147,128,48,47,46
  46,136,147,146,147,147,147,146,147,146,128,48,46,46
  48,136,146,147,146,147,146,147,146,147,128,46,46,48
  46,107,112,112,112,112,112,112,112,112,104,46,47,46
  47,47,48,48,47,47,48,46,46,48,46,48,46,46

  """

test "four grasses and a checkerboard are two kinds of ground" with scenarios {
  with_tool(() => {
    write_file("field.csv", field)
    write_file("court.csv", court)
    write_file(
      "sets.txt",
      "random 48, 46,47 ,45\r\n\r\nrepeat  2x2 147,146,146,147\r\nrandom 900,-1\r\n",
    )
    result = run_command("pack field.csv court.csv --variants sets.txt -o game.pack")
    size = read_file_bytes("game.pack")?.size else 0
    expect result == CommandResult { stderr: "packed 226 cells into {size} bytes\n" }

    (grass, floor) = ("0,0,0,0,0,0,0,0,0,0,0,0,0,0\n", "0,1,1,1,1,1,1,1,1,1,1,0,0,0\n")
    expect run_command("terrain game.pack court.csv")
      == CommandResult { stdout: grass + floor.repeat(5) + grass }
    expect run_command("variants game.pack")
      == CommandResult { stdout: "random 48,46,47,45\nrepeat 2x2 147,146,146,147\nrandom 900,-1\n" }
    expect run_command("unpack game.pack -o back") == CommandResult {}
    expect read_file("back/field.csv") == field and read_file("back/court.csv") == court

    // Without the option, they pack as they always have.
    expect run_command("pack back/field.csv back/court.csv -o game.pack")
      == CommandResult { stderr: "packed 226 cells into 155 bytes\n" }
    expect run_command("info game.pack").stdout == """
      kind  cells  tiles  commonest
         0     47      1  47
         1     46      1  46
         2     37      1  48
         3     96     10  147 146 112 142 128 136

      level      size  exceptions  bytes
      field.csv  16x8           8     58
      court.csv  14x7          11     41

      """
  })
}

test "info counts the real tiles, and a level's bytes include its variants" with scenarios {
  with_tool(() => {
    write_file("sets.txt", "random 1,2,3,4,5")
    write_file("plain.csv", "1,1,1,1\n".repeat(10))
    write_file("varied.csv", "2,3,4,1\n".repeat(10))
    expect run_command("pack plain.csv varied.csv --variants sets.txt -o game.pack").exit_code == 0

    // The terrain takes 11 bits. The variants take 2 for each cell, and 15 more.
    expect run_command("info game.pack").stdout == """
      kind  cells  tiles  commonest
         0     80      4  1 2 3 4

      level       size  exceptions  bytes
      plain.csv   4x10           0      2
      varied.csv  4x10           0     14

      """
  })
}

const slipped_pond = """
  1,1,1,1,1,1,1,1,1,1,1,1,1,1,1,1
  1,10,11,11,17,11,11,12,1,1,1,1,1,1,1,1
  1,13,14,14,14,14,14,15,1,1,10,11,11,11,12,1
  1,13,14,14,14,14,14,15,1,1,13,14,14,14,15,1
  1,13,14,14,14,14,14,15,1,1,13,14,14,14,15,1
  1,16,17,17,17,17,17,18,1,1,15,14,14,14,15,1
  1,1,1,1,1,1,1,1,1,1,13,14,14,14,15,1
  1,1,1,1,1,1,1,1,1,1,13,14,14,14,15,1
  1,1,1,1,1,1,1,1,1,1,16,17,17,17,18,1
  1,1,1,1,1,1,1,1,1,1,1,1,1,1,1,1

  """

const brook = """
  1,1,1,1,1,1,1,1,1,1,1,1,1,1
  1,10,11,11,11,12,1,1,1,1,1,1,1,1
  1,13,14,14,14,15,1,10,11,11,11,11,12,1
  1,13,14,14,14,15,1,13,14,14,14,14,15,1
  1,13,14,14,14,15,1,13,14,14,14,14,15,1
  1,13,14,14,14,15,1,13,14,14,14,14,15,1
  1,13,14,14,14,15,1,16,17,17,17,17,18,1
  1,16,17,17,17,18,1,1,1,1,1,1,1,1
  1,1,1,1,1,1,1,1,1,1,1,1,1,1

  """

const slipped_lake = """
  1,1,1,1,1,1,1,1,1,1,1,1,1,1
  1,1,10,11,11,11,11,11,11,11,11,12,1,1
  1,1,13,14,14,14,14,14,14,14,14,15,1,1
  1,1,13,14,14,14,14,14,13,14,14,15,1,1
  1,1,13,14,14,14,14,14,14,14,14,15,1,1
  1,1,13,14,14,14,14,14,14,14,14,15,1,1
  1,1,13,14,14,14,14,14,14,14,14,15,1,1
  1,1,16,17,17,17,11,17,17,17,17,18,1,1
  1,1,1,1,1,1,1,1,1,1,1,1,1,1

  """

const bay = """
  1,3,1,2,1,2,2,2,3,2,1,1,2,1,2,2
  3,10,21,11,27,11,11,12,1,2,1,1,1,3,3,1
  2,13,14,14,14,14,14,15,2,2,10,11,21,11,12,1
  2,13,14,14,14,14,14,15,3,3,13,14,14,14,15,3
  3,13,14,14,14,14,14,15,2,3,13,14,14,14,15,3
  2,16,17,27,17,17,17,18,3,2,13,14,14,14,15,1
  3,2,2,2,3,1,2,1,2,3,13,14,14,14,15,1
  1,3,1,1,1,3,3,1,2,3,13,14,14,14,15,3
  3,3,3,1,2,3,3,1,3,3,16,17,13,17,18,3
  3,1,3,2,2,2,2,2,1,3,3,3,3,2,2,3

  """

const clean_lake = """
  1,1,1,1,1,1,1,1,1,1,1,1,1,1
  1,1,10,11,11,11,11,11,11,11,11,12,1,1
  1,1,13,14,14,14,14,14,14,14,14,15,1,1
  1,1,13,14,14,14,14,14,14,14,14,15,1,1
  1,1,13,14,14,14,14,14,14,14,14,15,1,1
  1,1,13,14,14,14,14,14,14,14,14,15,1,1
  1,1,13,14,14,14,14,14,14,14,14,15,1,1
  1,1,16,17,17,17,17,17,17,17,17,18,1,1
  1,1,1,1,1,1,1,1,1,1,1,1,1,1

  """

const header = "level,x,y,tile,expected\n"

// Writes some levels, and returns the command that packs them and the list of their exceptions.
fn write_waters(has_sets: Bool) -> (Text, Text) {
  write_file("brook.csv", brook)
  if not has_sets {
    write_file("pond.csv", slipped_pond)
    write_file("lake.csv", slipped_lake)
    return (
      "pack pond.csv brook.csv lake.csv -o game.pack",
      header + "pond.csv,4,1,17,11\npond.csv,10,5,15,13\nlake.csv,8,3,13,14\nlake.csv,6,7,11,17\n",
    )
  }

  write_file(`bay, "north".csv`, bay)
  write_file("lake.csv", clean_lake)
  write_file("sets.txt", "random 1,2,3\nrandom 11,21\nrandom 17,27\n")
  name = `"bay, ""north"".csv"`
  (
    `pack 'bay, "north".csv' brook.csv lake.csv --variants sets.txt -o game.pack`,
    header + "{name},4,1,27,11\n{name},12,8,13,17\n",
  )
}

test "the exceptions are listed by level, in reading order" with scenarios {
  with_tool(() => {
    (command, list) = write_waters(each(false, true))
    expect run_command(command).exit_code == 0
    expect run_command("exceptions game.pack") == CommandResult { stdout: list }
  })
}

test "a list of no exceptions still has its header" with scenarios {
  with_tool(() => {
    write_file("field.csv", "7,7,7\n7,7,7\n")
    expect run_command("pack field.csv -o field.pack").exit_code == 0
    expect run_command("exceptions field.pack") == CommandResult { stdout: header }
  })
}

test "packing saves the same list, and the same pack as it does without one" with scenarios {
  with_tool(() => {
    (command, list) = write_waters(each(false, true))
    without = run_command(command)
    packed = read_file_bytes("game.pack")
    write_file("game.pack", "")
    expect run_command("{command} --exceptions odd.csv") == without
    expect read_file("odd.csv") == list and read_file_bytes("game.pack") == packed
    expect run_command("exceptions game.pack") == CommandResult { stdout: list }
  })
}

test "the list replaces an empty file or an old list, without asking" with scenarios {
  with_tool(() => {
    (command, list) = write_waters(false)
    write_file(
      "odd.csv",
      each(
        header + "pond.csv,2,5,11,17\n",
        header + "a.csv,1,1,1,1\n".repeat(99),
        "\u{feff}level,x,y,tile,expected\r\nl00.csv,2,5,11,15\r\n",
        "level,x,y,tile,expected",
        "",
      ),
    )
    expect run_command("{command} --exceptions odd.csv").exit_code == 0
    expect read_file("odd.csv") == list
  })
}

// The command has to refuse, and make or change no file.
fn check_kept(command: Str, list_file: Str) {
  before = files_and_folders()
  expect run_command(command)
    == refusal("{list_file} isn't a list of exceptions, so it won't be replaced")
  expect files_and_folders() == before
}

test "the list never replaces a level, whether or not it's being packed" with scenarios {
  text = each(pond, "9", "\u{feff} -1,\t2,\r\n3,4,\r\n\r\n", "1,2\n3\n", "1,2\n3,x\n")
  inputs = each("hall.csv", "hall.csv ./a.csv")
  with_tool(() => {
    write_file("a.csv", text)
    check_kept("pack --exceptions a.csv {inputs} -o game.pack", "a.csv")
  })
}

test "the list never replaces a level whose first line is wrong" with scenarios {
  text = each(
    "1,2147483651\n3,4\n",
    "\n1,2\n",
    "1,x\n3,4\n",
    "1,,2\n3,4,5\n",
    "<<<<<<< HEAD\n1,2\n",
    "1,2\r3,4\r",
    "1;2\n3;4\n",
    "\"1\",\"2\"\n",
  )
  with_tool(() => {
    write_file("a.csv", text)
    check_kept("pack --exceptions a.csv hall.csv -o g.pack", "a.csv")
  })
}

test "the list never replaces the sets, another pack or a note" with scenarios {
  list_file = each("sets.txt", "game.pack", "sheet.csv", "notes.txt", "blank.txt")
  with_tool(() => {
    write_file("sets.txt", "random 7,8\n")
    write_file("sheet.csv", "\u{feff}x;y\r\n4;1\r\n")
    write_file("notes.txt", "1 thing to mend\n")
    write_file("blank.txt", "\n")
    check_kept("pack hall.csv --variants sets.txt -o g.pack --exceptions {list_file}", list_file)
  })
}

test "a list with any one byte changed is replaced just if its header is whole" with scenarios {
  (mark, ending) = each(("", "\n"), ("\u{feff}", "\r\n"))
  list = "{mark}level,x,y,tile,expected{ending}a"
  (at, byte) = (each(0..list.size), each(u8(0), ' ', '\r'))
  var changed = copy list.bytes
  changed[at] = byte
  with_tool(() => {
    write_file("odd.csv", changed)
    command = "pack hall.csv -o g.pack --exceptions odd.csv"
    if changed.starts_with(list[..list.size - 1]) {
      expect run_command(command).exit_code == 0 and read_file("odd.csv") == header
    } else {
      check_kept(command, "odd.csv")
    }
  })
}

// Packs hall.csv, and checks that only the pack is saved.
fn check_unwritten(out: Str, list_file: Str, message: Str) {
  summary = run_command("pack hall.csv -o hall.pack").stderr
  var (files, folders) = files_and_folders()
  files[out] = read_file_bytes("hall.pack") else []
  expect run_command("pack hall.csv -o {out} --exceptions {list_file}")
    == CommandResult { exit_code: 2, stderr: "{summary}unpaint: {message}\n" }
  expect files_and_folders() == (files, folders)
}

test "the list never replaces the pack" with scenarios {
  (out, folder) = (each("game.pack", "new.pack"), each("", "./", "maps/../"))
  message = "the list of exceptions would replace the pack itself"
  with_tool(() => check_unwritten(out, "{folder}{out}", message))
}

test "if the list can't be written, the new pack stays" with scenarios {
  (list_file, reason) = each(
    ("nowhere/list.csv", "no such file or folder"),
    ("maps", "it's a folder"),
    ("locked.csv", "access is denied"),
  )
  with_tool(() => {
    write_file("locked.csv", header)
    main_host().edit_disk(disk => { disk.denied = ["locked.csv"] })
    check_unwritten("game.pack", list_file, "\"{list_file}\": {reason}")
  })
}

test "if the pack isn't saved, nor is the list" with scenarios {
  (arguments, exit_code) = each(
    ("bad.csv -o game.pack", 1),
    ("maps/pond.csv -o hall.csv", 1),
    ("lost.csv -o game.pack", 2),
    ("hall.csv -o nowhere/game.pack", 2),
  )
  list_file = each("old.csv", "new.csv")
  with_tool(() => {
    write_file("bad.csv", "1,2\n3\n")
    write_file("old.csv", header + "pond.csv,2,5,11,17\n")
    before = files_and_folders()
    expect run_command("pack {arguments} --exceptions {list_file}").exit_code == exit_code
    expect files_and_folders() == before
  })
}

test "whatever fails, the list is the old one or the new one" with scenarios {
  with_tool(() => {
    // The pack is already up to date, so that only the list changes.
    expect run_command("pack hall.csv -o game.pack").exit_code == 0
    write_file("odd.csv", header + "pond.csv,2,5,11,17\n")
    check_all_or_nothing("pack hall.csv -o game.pack --exceptions odd.csv")
  })
}

test "two runs can both save their lists in one file" with scenarios {
  with_tool(() => {
    (command, _) = write_waters(false)
    if each(false, true) { write_file("odd.csv", header + "pond.csv,2,5,11,17\n") }
    check_concurrent(
      "pack hall.csv -o hall.pack --exceptions odd.csv",
      "{command} --exceptions odd.csv",
    )
  })
}
