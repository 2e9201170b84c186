// The command line. Only this module touches files.
part outputs

import cli
import io
import system
import ./damaged { Damaged }
import ./exception_list { has_header, is_list, max_header_size, write_list }
import ./format
import ./inspect
import ./level { Level }
import ./level_csv
import ./pack { Pack }
import ./packer { pack_levels, unpack_level }
import ./sets_file
import ./tile_sets { TileSets }
import ./usable {
  Unusable, add_name, check_size, is_file_name, is_usable, is_within_limit, open_usable,
}

// A pack is opened only by the code that checks it, or that has just made it.
claim never uses Pack.open except [open_usable, pack_levels]

// Packs a game's tile maps into one small file, by finding the terrain beneath their edge tiles.
type Command =
  | pack(levels: LevelFiles, Packing)     // pack levels, each a CSV file of tile numbers
  | unpack(pack: cli.File, Unpacking)     // write a pack's levels into a folder
  | info(pack: cli.File)                  // list a pack's terrain kinds and levels
  | terrain(pack: cli.File, level: Text)  // print the kind of each of a level's cells
  | variants(pack: cli.File)              // print a pack's sets of variants
  | exceptions(pack: cli.File)            // print the cells that break the rules, as CSV

type LevelFiles = List<cli.File> where it.size > 0

data Packing {
  out: cli.File,          // the pack to write
  variants: cli.File?,    // sets of tiles, on lines such as "random 4,5,6" or "repeat 2x1 8,9"
  exceptions: cli.File?,  // also save the CSV list of exceptions there, replacing an old one
}

data Unpacking {
  out: cli.File,  // the folder to write into
  force: Bool,    // replace files that are already there
}

Command is cli.Cli

Packing is cli.Cli {
  out as "-o --out PACK", variants as "--variants FILE", exceptions as "--exceptions FILE"
}

Unpacking is cli.Cli { out as "-o --out FOLDER", force as "-f --force" }

// Something is wrong with a level, a pack or what was asked for.
type Refused { message: Text }

fn read_levels(files: [cli.File]) -> List<Level> {
  claim if succeeds {
    every at, level in result {
      is_within_limit(level.width, level.height)
        and is_file_name(level.name)
        and every earlier in 0..at { result[earlier].name != level.name }
    }
  }

  var levels = List<Level>(), names = Set<Text>()
  for file in files {
    invariant every level in levels { names.has(level.name) }

    path = file.setting().path_text()
    name = path.cut_last('/').1 else path
    text = io.read(file.path())
    add_name(edit names, name)
    level = level_csv.parse(name, text) catch e { fail Refused { message: "{path}: {e}" } }
    check_size(name, level.width, level.height)
    levels.push(level)
  }

  levels
}

fn read_sets(file: cli.File) -> TileSets {
  text = io.read(file.path())
  sets_file.parse(text) catch e {
    fail Refused { message: "{file.setting().path_text()}: {e}" }
  }
}

fn save_pack(out: Path, packed: [u8]) {
  proved require Pack.open(packed) returns pack and is_usable(pack)

  save_output(:pack, out, packed)
}

// `out` has to be saved first, or the two paths might lead to one file that isn't there yet.
fn save_list(path: Path, out: Path, packed: [u8]) {
  // Of these, only `io.save` can replace a file, and it's never given the pack or one to keep.
  claim never uses files except [files.read, io.save, io.save_new]
  claim before io.save(saved, _, _) {
    io.is_same_file(saved, out) returned false
      and (is_output_stream(saved) or last may_replace(Output.list(out), saved) returned true)
  }

  var list = List<u8>()
  write_list(open_usable(packed), line => list.extend(line))
  save_output(:list(out), path, list)
}

fn run_pack(files: [cli.File], variants: cli.File?, out: Path, list_file: Path?) {
  // The pack may be going to standard output, so nothing else does.
  claim never uses Console
  claim never uses Stdout
  claim never uses files except [files.read, save_pack, save_list]

  // The list is saved just if it's asked for, once its pack has been.
  claim before save_list(_, pack_file, listed) { save_pack(pack_file, listed) returned _ }
  claim if succeeds and list_file is not none { save_list returned _ }
  claim if list_file is none { save_list never called }

  check_output(:pack, out)
  if list_file is some(path) { check_list_early(path, out) }

  sets = if variants is some(file) { read_sets(file) } else { TileSets() }
  levels = read_levels(files)
  packed = pack_levels(levels, sets) catch e { fail Refused { message: "{e}" } }
  save_pack(out, packed)
  cells = levels.sum(level => level.tiles.size)
  io.print_error("packed {cells.with_noun("cell", "cells")} into {packed.size} bytes")
  if list_file is some(path) { save_list(path, out, packed) }
}

fn already_there(name: Str) -> Refused {
  Refused { message: "{name} is already there, and only --force replaces it" }
}

fn run_unpack(file: Path, folder: Path, is_forced: Bool) {
  // Of these, only `io.save` can replace a file.
  claim never uses files except [files.read, io.make_folders, io.save, io.save_new]
  claim if not is_forced { io.save never called }

  // Nothing is made or changed until the whole pack has passed.
  claim before io.make_folders(_, _) { open_usable returned _ }
  claim before io.save(_, _, _) { open_usable returned _ }
  claim before io.save_new(_, _) { open_usable returned _ }
  claim if succeeds { open_usable returned _ }

  packed = io.read(file)
  pack = open_usable(packed)
  for entry in pack.levels {
    path: Path = "{folder}/{entry.name}"
    if not io.exists(path) { continue }
    if io.is_same_file(path, file) {
      fail Refused { message: "the level {entry.name} would replace the pack itself" }
    }

    if not is_forced { fail already_there(entry.name) }
  }

  io.make_folders(folder)
  for entry in pack.levels {
    path: Path = "{folder}/{entry.name}"
    text = level_csv.format(unpack_level(pack, entry).level)
    if is_forced {
      io.save(path, text)
    } else if not save_if_free(path, text) {
      fail already_there(entry.name)
    }
  }
}

fn run_info(file: Path) {
  claim never uses files except [files.read]
  claim before io.with_stdout(_) { open_usable returned _ }
  claim if succeeds { open_usable returned _ }

  packed = io.read(file)
  text = inspect.describe(open_usable(packed))
  io.with_stdout(add => add(text))
}

fn run_terrain(file: Path, name: Str) {
  claim never uses files except [files.read]
  claim before io.with_stdout(_) { open_usable returned _ }
  claim if succeeds { open_usable returned _ }

  packed = io.read(file)
  pack = open_usable(packed)
  entry = pack.levels.first_where(entry => entry.name == name)
    else fail Refused { message: "the pack has no level named {name}" }
  text = level_csv.format(inspect.terrain_of(pack, entry))
  io.with_stdout(add => add(text))
}

fn run_variants(file: Path) {
  claim never uses files except [files.read]
  claim before io.with_stdout(_) { open_usable returned _ }
  claim if succeeds { open_usable returned _ }

  packed = io.read(file)
  text = sets_file.format(open_usable(packed).variants.sets)
  io.with_stdout(add => add(text))
}

fn run_exceptions(file: Path) {
  claim never uses files except [files.read]
  claim before io.with_stdout(_) { open_usable returned _ }
  claim if succeeds { open_usable returned _ }

  packed = io.read(file)
  pack = open_usable(packed)
  io.with_stdout(add => write_list(pack, add))
}

fn run(command: Command) {
  match command {
    :pack(levels, options) =>
      run_pack(levels, options.variants, options.out.path(), options.exceptions?.path())
    :unpack(file, options) => run_unpack(file.path(), options.out.path(), options.force)
    :info(file) => run_info(file.path())
    :terrain(file, name) => run_terrain(file.path(), name)
    :variants(file) => run_variants(file.path())
    :exceptions(file) => run_exceptions(file.path())
  }
}

fn main() -> u8 {
  command = cli.read<Command>("unpaint") catch e { return cli.report(e) }
  run(command) catch e {
    return match e {
      Refused(refused) => io.report(1, "unpaint: {system.unquoted_line(refused.message)}")
      Damaged(damaged) => io.report(1, "unpaint: {damaged}")
      Unusable(unusable) => io.report(1, "unpaint: {unusable}")
      ListIsPack(_) => io.report(2, "unpaint: the list of exceptions would replace the pack itself")
      io.Error(error) => io.report(2, "unpaint: {error}")
    }
  }

  0
}
