// The bundles, which are the files in one folder.
import file_details
import io
import unix
import ./refusal { Refusal }

const name_characters =
  ascii_set_where(c => c is 'a'..='z' | 'A'..='Z' | '0'..='9' | '.' | '_' | '-')

// A name can't start with a dot, so the operator can keep a half-copied file under one that does.
pub type BundleName = Text
  where 1 <= it.size <= 200 and it[0] != '.' and it.bytes.all(c => name_characters.has(c))

// Tells one version of a file from another, so that a site never gets pieces of both.
pub data Version {
  size: Size,
  inode: Int,
  modified_seconds: Int,
  modified_nanos: Int,
  // The ctime, in seconds and nanoseconds. Inode numbers are reused and the other time can be set,
  // but this can't. An order that an earlier build saved has none.
  status_time: (Int, Int)? = none,
}

pub fn Version.is_still(self, now: Version) -> Bool {
  now == Version { ..self, status_time: @status_time else now.status_time }
}

// An open bundle. If its file is replaced by a rename, this still reads the old one.
pub type Bundle { file: io.File, pub readonly version: Version }

pub fn open(folder: io.Folder, name: BundleName) -> Bundle {
  file = folder.open(name) catch e {
    if e.reason is :missing | :is_folder | :not_file | :link { fail Refusal.missing }
    fail e
  }

  version = version_of(file_details.metadata_of(file))
  Bundle { file, version }
}

pub fn Bundle.read(self, offset: Size, size: Size) -> List<u8> {
  piece = @file.read_exact(offset, size) else fail Refusal.changed
  metadata = file_details.metadata_of(@file)

  // Losing its last name moves a file's status time, and leaves its bytes alone.
  expected = if metadata.links == 0 { Version { ..@version, status_time: none } } else { @version }
  if not expected.is_still(version_of(metadata)) { fail Refusal.changed }
  piece
}

fn version_of(metadata: unix.Metadata) -> Version {
  Version {
    size: metadata.size,
    inode: metadata.inode,
    modified_seconds: metadata.modified.seconds,
    modified_nanos: metadata.modified.subsecond_nanos,
    status_time: (metadata.changed.seconds, metadata.changed.subsecond_nanos),
  }
}
