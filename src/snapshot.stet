// Reads a folder's files as they all stood at one moment, though others may be updating them.
import file_details
import io
import system { FileTime, FsError }

pub type Snapshot { files: Map<Text, Contents> }

// An error is kept until its file is asked for, so that it can't hide an earlier file's problem.
type Contents = text(Text) | absent(io.Error) | unreadable(io.Error)

pub data FilesChanged {}

FilesChanged is Shown {
  fn text(self) -> Text { "the files changed while they were being read, so try again" }
}

// Every file is stamped before any is read, and is checked again after all have been read. So if
// none has changed, they all had these contents together.
pub fn Snapshot.new(folder: Path, names: [Text]) -> Snapshot fails FilesChanged {
  place = stamps_of(folder)
  stamps = names.map(name => stamps_of("{folder}/{name}"))
  files = Map.of(names, name => (name, read_in(folder, place, name)))
  for at, name in names {
    // Stamps miss a change within one tick of the disk's clock. Contents miss one that's undone.
    if read_in(folder, place, name) != files[name] { fail FilesChanged {} }
    if stamps_of("{folder}/{name}") != stamps[at] { fail FilesChanged {} }
  }

  Snapshot { files }
}

// In this and `read`, `name` has to be one of those that the snapshot was made with.
pub fn Snapshot.has(self, name: Str) -> Bool { @files[name] is not :absent(_) }

pub fn Snapshot.read(self, name: Str) -> Text fails io.Error {
  match @files[name] {
    :text(text) => text
    :absent(problem) | :unreadable(problem) => fail problem
  }
}

// The folder is checked after each read, since a link to it may be switched and then switched back.
fn read_in(folder: Path, place: Stamps, name: Str) -> Contents {
  contents = contents_of("{folder}/{name}")
  if stamps_of(folder) != place { fail FilesChanged {} }
  contents
}

fn contents_of(path: Path) -> Contents {
  text = io.read_text(path) catch problem {
    if problem.reason is :changed { fail FilesChanged {} }

    // A broken link can't be read either, but it isn't a file that was left out.
    is_absent = problem.reason is :missing and stamp_of(path, follow: false) == :missing
    return if is_absent { :absent(problem) } else { :unreadable(problem) }
  }

  :text(text)
}

// These two differ only for a link.
data Stamps { own: Stamp, target: Stamp }

data Identity { device: Int, inode: Int }

// A folder's times are left out, since they change with files that aren't ours, such as a report
// that's being saved there.
type Stamp =
  | folder(Identity)
  | file_or_link(Identity, size: Int, modified: FileTime, changed: FileTime)
  | missing
  | unreadable(FsError)

fn stamps_of(path: Path) -> Stamps {
  Stamps { own: stamp_of(path, follow: false), target: stamp_of(path, follow: true) }
}

fn stamp_of(path: Path, follow: Bool) -> Stamp {
  details = file_details.metadata(path, follow) catch problem { return :unreadable(problem.reason) }
  found = details else return :missing
  identity = Identity { device: found.device, inode: found.inode }
  if found.kind is :folder { return :folder(identity) }
  :file_or_link(identity, size: found.size, modified: found.modified, changed: found.changed)
}
