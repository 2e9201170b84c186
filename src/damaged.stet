// Why a pack can't be read.

pub table Damaged | message: LogLine {
  not_a_pack      | "it isn't a pack of levels"
  bad_checksum    | "the pack is damaged: its checksum is wrong"
  malformed       | "the pack is damaged: it doesn't follow the format"
}

pub Damaged is Shown {
  fn text(self) -> LogLine { @message }
}
