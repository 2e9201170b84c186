// These tests run the real main on a simulated machine. So do those in the main_*.tests files,
// which have a subject each, and share the helpers here.
import server/scenarios {
  CommandResult, main_host, read_file, read_file_bytes, run_command, write_file,
}
import ./drawn_levels { bay, brook, clean_lake, hall, pond, slipped_lake, slipped_pond }

pub const header = "level,x,y,tile,expected\n"

// Starts with two levels, and a pack of them both.
pub fn with_tool(scene: fn()) {
  files = [("maps/pond.csv", pond.bytes), ("hall.csv", hall.bytes)]
  scenarios.run(main, autostart: false, files: files, () => {
    expect run_command("pack maps/pond.csv hall.csv -o game.pack").exit_code == 0
    scene()
  })
}

pub fn refusal(message: Str) -> CommandResult {
  CommandResult { exit_code: 1, stderr: "unpaint: {message}\n" }
}

pub fn files_and_folders() -> (Map<Text, List<u8>>, Map<Text, Bool>) {
  main_host().edit_disk(disk => (disk.files, disk.folders))
}

// Writes some levels, and returns the command that packs them and the list of their exceptions.
pub fn write_waters(has_sets: Bool) -> (Text, Text) {
  write_file("brook.csv", brook)
  if not has_sets {
    write_file("pond.csv", slipped_pond)
    write_file("lake.csv", slipped_lake)
    return (
      "pack pond.csv brook.csv lake.csv -o game.pack",
      header + "pond.csv,4,1,17,11\npond.csv,10,5,15,13\nlake.csv,8,3,13,14\nlake.csv,6,7,11,17\n",
    )
  }

  write_file(`bay, "north".csv`, bay)
  write_file("lake.csv", clean_lake)
  write_file("sets.txt", "random 1,2,3\nrandom 11,21\nrandom 17,27\n")
  name = `"bay, ""north"".csv"`
  (
    `pack 'bay, "north".csv' brook.csv lake.csv --variants sets.txt -o game.pack`,
    header + "{name},4,1,27,11\n{name},12,8,13,17\n",
  )
}

test "levels are packed, and come back under their names" with scenarios {
  with_tool(() => {
    result = run_command("pack hall.csv maps/pond.csv -o game.pack")
    size = read_file_bytes("game.pack")?.size else 0
    expect result == CommandResult { stderr: "packed 15 cells into {size} bytes\n" }
    expect run_command("unpack game.pack -o back/again") == CommandResult {}
    expect read_file("back/again/pond.csv") == pond and read_file("back/again/hall.csv") == hall
  })
}

test "a level is known by its file's name alone, however it was spelled" with scenarios {
  void = "\u{feff}-1,-1,-1,-1,\r\n-1, -1,\t-1,-1,\r\n-1,-1,-1,-1\r\n\r\n"
  with_tool(() => {
    write_file("maps/void.csv", void)
    result = run_command("pack maps/void.csv -o g.pack --exceptions ./g.pack")
    expect result.exit_code == 2 and result.stdout == ""
    expect result.stderr.ends_with("the list of exceptions would replace the pack itself\n")

    // The pack was saved all the same.
    expect run_command("info g.pack") == CommandResult {
      stdout: """
        kind  cells  tiles  commonest
           0     12      1  -1

        level     size  exceptions  bytes
        void.csv   4x3           0      1

        """,
    }

    expect run_command("terrain g.pack maps/void.csv")
      == refusal("the pack has no level named maps/void.csv")
    expect run_command("unpack g.pack -o maps")
      == refusal("void.csv is already there, and only --force replaces it")
    expect read_file("maps/void.csv") == void
  })
}

test "bad levels are refused, and nothing is written" with scenarios {
  with_tool(() => {
    write_file("maps/hall.csv", "1,2\n3\n")
    expect run_command("pack maps/hall.csv -o new.pack")
      == refusal("maps/hall.csv: line 2: expected 2 tiles, but found 1")
    expect run_command("pack hall.csv maps/hall.csv -o new.pack")
      == refusal("two levels are named hall.csv")
    expect run_command("pack lost.csv -o new.pack")
      == CommandResult { exit_code: 2, stderr: "unpaint: \"lost.csv\": no such file or folder\n" }
    expect run_command("pack -o new.pack").exit_code == 2
    expect read_file_bytes("new.pack") is none
  })
}

test "packing that's refused makes or changes no file" with scenarios {
  (arguments, message) = each(
    ("-o a.csv b.csv", "a.csv isn't a pack, so it won't be replaced"),
    ("east/a.csv west/a.csv -o g.pack", "two levels are named a.csv"),
    ("uneven.csv -o g.pack", "uneven.csv: line 2: expected 3 tiles, but found 2"),
  )
  with_tool(() => {
    write_file("a.csv", "1,2\n3,4\n")
    write_file("b.csv", "5,6\n")
    write_file("east/a.csv", "1,2\n")
    write_file("west/a.csv", "3,4\n")
    write_file("uneven.csv", "1,2,3\n4,5\n")
    before = files_and_folders()
    expect run_command("pack {arguments}") == refusal(message)
    expect files_and_folders() == before
  })
}

test "info and terrain show what was found" with scenarios {
  with_tool(() => {
    // Tile 21 is the left edge of tile 20, whatever it's beside, and 29 was placed by hand.
    write_file(
      "lake.csv",
      "1,1,21,20,20\n".repeat(9) + "1,1,21,29,20\n" + "2,2,21,20,20\n".repeat(10),
    )
    expect run_command("pack lake.csv -o lake.pack").exit_code == 0
    expect run_command("terrain lake.pack lake.csv")
      == CommandResult { stdout: "1,1,0,0,0\n".repeat(10) + "2,2,0,0,0\n".repeat(10) }
    expect run_command("info lake.pack").stdout == """
      kind  cells  tiles  commonest
         0     60      3  20 21 29
         1     20      1  1
         2     20      1  2

      level     size  exceptions  bytes
      lake.csv  5x20           1     27

      """
    expect run_command("terrain lake.pack hall.csv")
      == refusal("the pack has no level named hall.csv")
  })
}
