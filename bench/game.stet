// Unpacks all of a pack's levels into one array, over and over, as a game would.
import cli
import io
import /src/pack { Pack }
import /src/unpack { spare_size, unpack }

// Times the unpacker.
data Options {
  pack: cli.File,
  times: Size = 1000,  // how often to unpack the whole set
}

Options is cli.Cli { pack as "PACK" }

fn main() -> u8 {
  options = cli.read<Options>("game") catch e { return cli.report(e) }
  packed = io.read(options.pack.path())

  start = Clock.monotonic()
  pack = Pack.open(packed)
  opened = Clock.monotonic()

  most_cells = pack.levels.map(entry => entry.width * entry.height).max() else 0
  most_spare = pack.levels.map(entry => spare_size(entry.width)).max() else 0
  var tiles = List.filled(most_cells, i32(0)), spare = List.filled(most_spare, u16(0)), total = 0
  var fastest = 24h
  for turn in 0..options.times {
    began = Clock.monotonic()
    for entry in pack.levels {
      cells = entry.width * entry.height
      _ = unpack(pack, entry, edit tiles[..cells], edit spare)
      total += tiles[turn % cells]
    }

    fastest = min(fastest, Clock.monotonic() - began)
  }

  Log.line("opened in {opened - start}, and unpacked in {Clock.monotonic() - opened}")
  Log.line("the fastest turn took {fastest}")
  Console.print("the sampled tiles add up to {total}")
  0
}
