// Which files `pack` may replace. In `pack -o *.csv` or `pack --exceptions *.csv`, a level becomes
// an output by mistake. It isn't even among the inputs, and it may have any slip in it. So each
// output replaces only an empty file, or an older one of its own sort.
part of main

type Output = pack | list(pack_file: Path)

// The list of exceptions can't be written, since its file is the pack.
type ListIsPack {}

spec fn has_bytes(found: io.Stat?) -> Bool {
  found is some(stat) and stat.kind is :file and stat.size != 0
}

fn may_replace(output: Output, path: Path) -> Bool {
  // A file that has any bytes is given up to the list just if it's an old list.
  claim never uses files except [files.read]
  claim every contents: List<u8> {
    if succeeds and output is :list(_) and io.holds(path.display(), contents) {
      any io.stat(seen) returned found {
        seen == path and result == (not has_bytes(found) or is_list(contents))
      }
    }
  }

  stat = io.stat(path) else return true
  if stat.kind is not :file or stat.size == 0 { return true }
  match output {
    :pack =>
      io.open(path).read_exact(0, format.magic.size) is some(start) and format.has_magic(start)
    :list(_) => {
      var reader = io.reader(path)
      _ = reader.fill(max_header_size)
      has_header(reader.buffered())
    }
  }
}

// Saving to one of these adds to the stream, even if the shell has sent that to a file.
fn is_output_stream(path: Path) -> Bool {
  ["/dev/stdout", "/dev/stderr", "/dev/fd/1", "/dev/fd/2"].any(name => name == path.display())
}

fn check_output(output: Output, path: Path) {
  if output is :list(_) and is_output_stream(path) { return }
  if may_replace(output, path) { return }
  sort = match output {
    :pack => "a pack"
    :list(_) => "a list of exceptions"
  }

  fail Refused { message: "{path.display()} isn't {sort}, so it won't be replaced" }
}

// Whether `path` will lead to the pack once that's saved at `out`. `io.is_same_file` can't tell
// yet, since the pack may be missing, and a hard link to an old one is left with the old bytes.
fn will_be_pack(path: Path, out: Path) -> Bool { io.is_within(path, out) }

// Refuses the list's file before anything is saved. If that file is the pack, or can't be read, the
// pack is still wanted, so it's left for `save_output` to report.
fn check_list_early(path: Path, out: Path) {
  is_pack = will_be_pack(path, out) catch io.Error(_) { return }
  if is_pack { return }
  check_output(:list(out), path) catch io.Error(_) { return }
}

// Returns false if something already has that name.
fn save_if_free(path: Path, contents: [u8]) -> Bool {
  io.save_new(path, contents) catch io.Error { reason: :exists, .. } { return false }
  true
}

// Checks the file again, since a level may have been saved there while the packing went on.
fn save_output(output: Output, path: Path, contents: [u8]) {
  if not io.exists(path) and save_if_free(path, contents) { return }
  if output is :list(pack_file) and io.is_same_file(path, pack_file) { fail ListIsPack {} }
  check_output(output, path)
  io.save(path, contents)
}
