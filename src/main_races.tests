// What the commands leave if they crash, or if someone else uses their files meanwhile.
import sim
import server/scenarios {
  check_all_or_nothing, check_concurrent, read_file, read_file_bytes, run_command, write_file,
}
import ./main { header, with_tool, write_waters }

table Concurrent | arguments: Str {
  pack_hall      | "pack hall.csv -o game.pack"
  pack_pond      | "pack maps/pond.csv -o game.pack"
}

// Saves a level as a careful editor would, and returns false if the name is taken.
fn save_by_hand(path: Str) -> Bool {
  if read_file_bytes(path) is not none { return false }
  write_file(path, "9\n")
  true
}

test "whatever fails, the pack is the old one or the new one" with scenarios {
  with_tool(() => check_all_or_nothing("pack hall.csv -o game.pack"))
}

test "whatever fails, the list is the old one or the new one" with scenarios {
  with_tool(() => {
    // The pack is already up to date, so that only the list changes.
    expect run_command("pack hall.csv -o game.pack").exit_code == 0
    write_file("odd.csv", header + "pond.csv,2,5,11,17\n")
    check_all_or_nothing("pack hall.csv -o game.pack --exceptions odd.csv")
  })
}

test "a pack that's being replaced is read or written whole" (first: Concurrent) with scenarios {
  second = each("pack maps/pond.csv hall.csv -o game.pack", "unpack game.pack -o back")
  with_tool(() => check_concurrent(first.arguments, second))
}

test "two runs can both pack into a file that isn't there yet" with scenarios {
  with_tool(() => check_concurrent("pack hall.csv -o new.pack", "pack maps/pond.csv -o new.pack"))
}

test "two runs can both save their lists in one file" with scenarios {
  with_tool(() => {
    (command, _) = write_waters(false)
    if each(false, true) { write_file("odd.csv", header + "pond.csv,2,5,11,17\n") }
    check_concurrent(
      "pack hall.csv -o hall.pack --exceptions odd.csv",
      "{command} --exceptions odd.csv",
    )
  })
}

test "of two packs that are unpacked into one folder, the later is refused" with scenarios {
  with_tool(() => {
    write_file("maps/hall.csv", "9\n")
    expect run_command("pack hall.csv -o old.pack").exit_code == 0
    expect run_command("pack maps/hall.csv -o new.pack").exit_code == 0
    check_concurrent("unpack old.pack -o back", "unpack new.pack -o back")
  })
}

test "a level that's saved at any moment of a command is kept" with scenarios {
  (command, path) = each(
    ("pack hall.csv -o new.csv", "new.csv"),
    ("pack hall.csv -o game.pack --exceptions new.csv", "new.csv"),
    ("unpack game.pack -o back", "back/pond.csv"),
    ("unpack game.pack -o back", "back/hall.csv"),
  )
  last_operation = 60
  operation = each(1..=last_operation)
  with_tool(() => {
    (result, is_saved) = sim.pause_at_file_operation(
      operation,
      1m,
      () => run_command(command),
      _ => save_by_hand(path),
    )
    if operation == last_operation { expect is_saved is none }  // So none was left out.
    if is_saved == true {
      expect read_file(path) == "9\n" and result.exit_code == 1
    } else {
      expect result.exit_code == 0
    }
  })
}
