// Keeps a command from saving over its own input. The claims in main.stet say what that means for
// the whole program.
import io

pub type UnsafeOutput = is_input | may_be_source

// `file` is what the path led to before it was read. It may have another name by the time of a
// save.
pub type Input { pub readonly path: Path, pub readonly file: io.Stat? }

pub fn identify(path: Path) -> Input {
  claim if succeeds {
    result.path == path and last io.stat(path) returned file and result.file == file
  }

  Input { path, file: io.stat(path) }
}

pub fn Input.was(self, other: io.Stat?) -> Bool {
  @file is some(own) and other is some(file) and own.is_same_file(file)
}

// Nobody can tell where a pipe's bytes came from, so any file that has some may be their source.
fn Input.may_come_from(self, other: io.Stat?) -> Bool {
  @file?.kind != :file and other is some(file) and file.kind is :file and file.size > 0
}

// `save` would refuse too, but by then a pipe has been used up, and its damage has been reported.
// An input that's missing is left for the read to report.
pub fn refuse_before_reading(input: Input, out: Path) {
  if input.file is some(own) and own.kind is not :file and input.may_come_from(io.stat(out)) {
    fail UnsafeOutput.may_be_source
  }
}

pub fn save(input: Input, out: Path, contents: [u8]) {
  claim before io.save(target, _, _) { io.is_same_file(input.path, target) returned false }

  if io.is_same_file(input.path, out) { fail UnsafeOutput.is_input }
  replaced = io.stat(out)
  if input.was(replaced) { fail UnsafeOutput.is_input }
  if input.may_come_from(replaced) { fail UnsafeOutput.may_be_source }
  io.save(out, contents)
}
