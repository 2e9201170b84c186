// Which files the commands replace, and which they keep.
import server/scenarios {
  CommandResult, main_host, read_file, read_file_bytes, run_command, write_file,
}
import ./drawn_levels { hall, pond }
import ./main { files_and_folders, header, refusal, with_tool, write_waters }
import ./samples { Label, flat_pack }

// The command has to refuse, and make or change no file.
fn check_kept(command: Str, list_file: Str) {
  before = files_and_folders()
  expect run_command(command)
    == refusal("{list_file} isn't a list of exceptions, so it won't be replaced")
  expect files_and_folders() == before
}

// Packs hall.csv, and checks that only the pack is saved.
fn check_unwritten(out: Str, list_file: Str, message: Str) {
  summary = run_command("pack hall.csv -o hall.pack").stderr
  var (files, folders) = files_and_folders()
  files[out] = read_file_bytes("hall.pack") else []
  expect run_command("pack hall.csv -o {out} --exceptions {list_file}")
    == CommandResult { exit_code: 2, stderr: "{summary}unpaint: {message}\n" }
  expect files_and_folders() == (files, folders)
}

test "packing never writes over a level" with scenarios {
  with_tool(() => {
    expect run_command(each("pack hall.csv -o hall.csv", "pack -o hall.csv maps/pond.csv"))
      == refusal("hall.csv isn't a pack, so it won't be replaced")
    expect read_file("hall.csv") == hall
  })
}

test "unpacking replaces a level only if it's forced to, and never the pack" with scenarios {
  with_tool(() => {
    write_file("hall.csv", "9\n")
    expect run_command("unpack game.pack -o .")
      == refusal("hall.csv is already there, and only --force replaces it")
    expect read_file("hall.csv") == "9\n" and read_file("pond.csv") is none
    expect run_command("unpack game.pack -o . --force") == CommandResult {}
    expect read_file("hall.csv") == hall

    expect run_command("pack maps/pond.csv -o new.pack").exit_code == 0
    write_file("pond.csv", read_file_bytes("new.pack") else [])
    expect run_command("unpack pond.csv -o . --force")
      == refusal("the level pond.csv would replace the pack itself")
  })
}

test "the list replaces an empty file or an old list, without asking" with scenarios {
  with_tool(() => {
    (command, list) = write_waters(false)
    write_file(
      "odd.csv",
      each(
        header + "pond.csv,2,5,11,17\n",
        header + "a.csv,1,1,1,1\n".repeat(99),
        "\u{feff}level,x,y,tile,expected\r\nl00.csv,2,5,11,15\r\n",
        "level,x,y,tile,expected",
        "",
      ),
    )
    expect run_command("{command} --exceptions odd.csv").exit_code == 0
    expect read_file("odd.csv") == list
  })
}

test "the list never replaces another file, whether or not that's an input" with scenarios {
  levels = [pond, "9", "\u{feff} -1,\t2,\r\n3,4,\r\n\r\n"]
  bad_levels = [
    "1,2\n3\n",
    "1,2\n3,x\n",
    "1,2147483651\n3,4\n",
    "\n1,2\n",
    "1,x\n3,4\n",
    "1,,2\n3,4,5\n",
    "<<<<<<< HEAD\n1,2\n",
    "1,2\r3,4\r",
    "1;2\n3;4\n",
    "\"1\",\"2\"\n",
  ]
  others = ["random 7,8\n", "\u{feff}x;y\r\n4;1\r\n", "1 thing to mend\n", "\n"]
  texts = (levels[..] + bad_levels + others).map(text => copy text.bytes)
  contents = each(texts + [flat_pack([Label { name: "a" }])])
  with_tool(() => {
    write_file("a.csv", contents)
    write_file("sets.txt", "random 7,8\n")
    for inputs in ["", "./a.csv", "--variants a.csv", "--variants sets.txt"] {
      for out in ["game.pack", "new.pack"] {
        check_kept("pack --exceptions a.csv hall.csv {inputs} -o {out}", "a.csv")
      }
    }
  })
}

test "a list with any one byte changed is replaced just if its header is whole" with scenarios {
  (mark, ending) = each(("", "\n"), ("\u{feff}", "\r\n"))
  list = "{mark}level,x,y,tile,expected{ending}a"
  (at, byte) = (each(0..list.size), each(u8(0), ' ', '\r'))
  var changed = copy list.bytes
  changed[at] = byte
  with_tool(() => {
    write_file("odd.csv", changed)
    command = "pack hall.csv -o g.pack --exceptions odd.csv"
    if changed.starts_with(list[..list.size - 1]) {
      expect run_command(command).exit_code == 0 and read_file("odd.csv") == header
    } else {
      check_kept(command, "odd.csv")
    }
  })
}

test "the list never replaces the pack" with scenarios {
  (out, folder) = (each("game.pack", "new.pack"), each("", "./", "maps/../"))
  message = "the list of exceptions would replace the pack itself"
  with_tool(() => check_unwritten(out, "{folder}{out}", message))
}

test "if the list can't be written, the new pack stays" with scenarios {
  (list_file, reason) = each(
    ("nowhere/list.csv", "no such file or folder"),
    ("maps", "it's a folder"),
    ("locked.csv", "access is denied"),
  )
  with_tool(() => {
    write_file("locked.csv", header)
    main_host().edit_disk(disk => { disk.denied = ["locked.csv"] })
    check_unwritten("game.pack", list_file, "\"{list_file}\": {reason}")
  })
}

test "if the pack isn't saved, nor is the list" with scenarios {
  (arguments, exit_code) = each(
    ("bad.csv -o game.pack", 1),
    ("maps/pond.csv -o hall.csv", 1),
    ("lost.csv -o game.pack", 2),
    ("hall.csv -o nowhere/game.pack", 2),
  )
  list_file = each("old.csv", "new.csv")
  with_tool(() => {
    write_file("bad.csv", "1,2\n3\n")
    write_file("old.csv", header + "pond.csv,2,5,11,17\n")
    before = files_and_folders()
    expect run_command("pack {arguments} --exceptions {list_file}").exit_code == exit_code
    expect files_and_folders() == before
  })
}
