// Saves the picture, but never over a file that could be the installer's own work.
import io
import system { Disk }

const byte_order_mark = "\u{feff}"

pub type Refusal = not_a_picture | unreadable(io.Error)

Refusal is Shown {
  fn text(self) -> LogLine {
    match self {
      :not_a_picture => "--svg would overwrite a description, or another file that isn't a picture"
      :unreadable(error) => "--svg can't check what it would overwrite: {error}"
    }
  }
}

// Saving adds to a standard stream, even one that goes to a file, and so replaces nothing.
fn is_stream(path: Path) -> Bool {
  path.display() is "/dev/stdout" | "/dev/fd/1"
    or Disk.open(:path(path), :to_stream, :default) is :ok(_)
}

// This goes by how the file begins, since a description with a mistake can't be told by parsing it.
fn is_replaceable(path: Path) -> Bool {
  if not (io.stat(path) is some(found) and found.kind is :file) or is_stream(path) { return true }

  var file = io.reader(path)
  if file.fill(byte_order_mark.size) == 0 { return true }
  if file.buffered().starts_with(byte_order_mark) { file.skip(byte_order_mark.size) }
  while file.next() is some(chunk) {
    if chunk.trim_start().first() is some(first) { return first == '<' }
  }

  false
}

// Fails as `save` would if it had to spare the file, so that this can be known before any run.
pub fn check(path: Path) {
  may_replace = is_replaceable(path) catch e { fail Refusal.unreadable(e) }
  if not may_replace { fail Refusal.not_a_picture }
}

pub fn save(path: Path, picture: [u8]) {
  check(path)  // The runs can take minutes, in which a description may be saved there.
  io.save_or_print(path, add => add(picture))
}
