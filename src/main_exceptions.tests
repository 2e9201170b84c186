// What the commands put in the list of exceptions.
import server/scenarios { CommandResult, read_file, read_file_bytes, run_command, write_file }
import ./main { header, with_tool, write_waters }

test "the exceptions are listed by level, in reading order" with scenarios {
  with_tool(() => {
    (command, list) = write_waters(each(false, true))
    expect run_command(command).exit_code == 0
    expect run_command("exceptions game.pack") == CommandResult { stdout: list }
  })
}

test "a list of no exceptions still has its header" with scenarios {
  with_tool(() => {
    write_file("field.csv", "7,7,7\n7,7,7\n")
    expect run_command("pack field.csv -o field.pack").exit_code == 0
    expect run_command("exceptions field.pack") == CommandResult { stdout: header }
  })
}

test "packing saves the same list, and the same pack as it does without one" with scenarios {
  with_tool(() => {
    (command, list) = write_waters(each(false, true))
    without = run_command(command)
    packed = read_file_bytes("game.pack")
    write_file("game.pack", "")
    expect run_command("{command} --exceptions odd.csv") == without
    expect read_file("odd.csv") == list and read_file_bytes("game.pack") == packed
    expect run_command("exceptions game.pack") == CommandResult { stdout: list }
  })
}
