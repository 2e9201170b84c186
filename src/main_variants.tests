// The commands, with sets of variants.
import server/scenarios { CommandResult, read_file, read_file_bytes, run_command, write_file }
import ./drawn_levels { court, field, pond, pond_sets }
import ./main { files_and_folders, refusal, with_tool }

test "a pack holds its sets, and replaces or is replaced by one without" with scenarios {
  with_tool(() => {
    write_file("sets.txt", pond_sets)
    expect run_command("pack maps/pond.csv --variants sets.txt -o game.pack").exit_code == 0
    write_file("sets.txt", "")
    expect run_command("variants game.pack") == CommandResult { stdout: pond_sets }
    expect run_command("unpack game.pack -o back") == CommandResult {}
    expect read_file("back/pond.csv") == pond

    expect run_command("pack maps/pond.csv -o game.pack").exit_code == 0
    expect run_command("variants game.pack") == CommandResult {}
  })
}

test "a file of no sets changes nothing" with scenarios {
  with_tool(() => {
    write_file("sets.txt", each("", " \r\n\n"))
    expect run_command("pack maps/pond.csv hall.csv --variants sets.txt -o new.pack").exit_code == 0
    expect read_file_bytes("new.pack") == read_file_bytes("game.pack")
  })
}

test "bad sets are refused, and the output is left alone" with scenarios {
  command = "pack a.csv --variants sets.txt -o {each("a.pack", "game.pack")}"
  with_tool(() => {
    write_file("a.csv", "1,2\n3,4\n")
    expect run_command(command)
      == CommandResult { exit_code: 2, stderr: "unpaint: \"sets.txt\": no such file or folder\n" }
    for (sets, message) in [
      ("random 1,2\n\nrepeat 2x1 3,2\n", "line 3: tile 2 is already in another set"),
      ("random 8,9\nrepeat 2x2 1,2,3\n", "line 2: expected 4 tiles, but found 3"),
    ] {
      write_file("sets.txt", sets)
      before = files_and_folders()
      expect run_command(command) == refusal("sets.txt: {message}")
      expect files_and_folders() == before
    }
  })
}

test "four grasses and a checkerboard are two kinds of ground" with scenarios {
  with_tool(() => {
    write_file("field.csv", field)
    write_file("court.csv", court)
    write_file(
      "sets.txt",
      "random 48, 46,47 ,45\r\n\r\nrepeat  2x2 147,146,146,147\r\nrandom 900,-1\r\n",
    )
    result = run_command("pack field.csv court.csv --variants sets.txt -o game.pack")
    size = read_file_bytes("game.pack")?.size else 0
    expect result == CommandResult { stderr: "packed 226 cells into {size} bytes\n" }

    (grass, floor) = ("0,0,0,0,0,0,0,0,0,0,0,0,0,0\n", "0,1,1,1,1,1,1,1,1,1,1,0,0,0\n")
    expect run_command("terrain game.pack court.csv")
      == CommandResult { stdout: grass + floor.repeat(5) + grass }
    expect run_command("variants game.pack")
      == CommandResult { stdout: "random 48,46,47,45\nrepeat 2x2 147,146,146,147\nrandom 900,-1\n" }
    expect run_command("unpack game.pack -o back") == CommandResult {}
    expect read_file("back/field.csv") == field and read_file("back/court.csv") == court

    // Without the option, they pack as they always have.
    expect run_command("pack back/field.csv back/court.csv -o game.pack")
      == CommandResult { stderr: "packed 226 cells into 155 bytes\n" }
    expect run_command("info game.pack").stdout == """
      kind  cells  tiles  commonest
         0     47      1  47
         1     46      1  46
         2     37      1  48
         3     96     10  147 146 112 142 128 136

      level      size  exceptions  bytes
      field.csv  16x8           8     58
      court.csv  14x7          11     41

      """
  })
}

test "info counts the real tiles, and a level's bytes include its variants" with scenarios {
  with_tool(() => {
    write_file("sets.txt", "random 1,2,3,4,5")
    write_file("plain.csv", "1,1,1,1\n".repeat(10))
    write_file("varied.csv", "2,3,4,1\n".repeat(10))
    expect run_command("pack plain.csv varied.csv --variants sets.txt -o game.pack").exit_code == 0

    // The terrain takes 11 bits. The variants take 2 for each cell, and 15 more.
    expect run_command("info game.pack").stdout == """
      kind  cells  tiles  commonest
         0     80      4  1 2 3 4

      level       size  exceptions  bytes
      plain.csv   4x10           0      2
      varied.csv  4x10           0     14

      """
  })
}
