// The bundles, which are the files in one folder.
import io
import ./refusal { Refusal }

const name_characters =
  ascii_set_where(c => c is 'a'..='z' | 'A'..='Z' | '0'..='9' | '.' | '_' | '-')

// A name can't start with a dot, so the operator can keep a half-copied file under one that does.
pub type BundleName = Text
  where 1 <= it.size <= 200 and it[0] != '.' and it.bytes.all(c => name_characters.has(c))

// Tells one version of a file from another, so that a site never gets pieces of both.
pub data Version { size: Size, inode: Int, modified_seconds: Int, modified_nanos: Int }

// An open bundle. If its file is replaced by a rename, this still reads the old one.
pub type Bundle { file: io.File, pub readonly version: Version }

pub fn open(folder: io.Folder, name: BundleName) -> Bundle {
  file = folder.open(name) catch e {
    if e.reason is :missing | :is_folder | :not_file | :link { fail Refusal.missing }
    fail e
  }

  version = version_of(file)
  Bundle { file, version }
}

pub fn Bundle.read(self, offset: Size, size: Size) -> List<u8> {
  piece = @file.read_exact(offset, size) else fail Refusal.changed
  if version_of(@file) != @version { fail Refusal.changed }
  piece
}

fn version_of(file: io.File) -> Version {
  stat = file.stat()
  Version {
    size: stat.size,
    inode: stat.inode,
    modified_seconds: stat.modified.seconds,
    modified_nanos: stat.modified.subsecond_nanos,
  }
}
