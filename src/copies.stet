// Copies of originals and exports. The caller has to hold the lock on the review in `folder`.
import file_details
import io
import ./disk
import ./names
import ./own_files
import ./pictures { Fingerprint, Stamp }

// Whether the latest copy was synced, and read back with these contents.
spec fn is_written(expected: Fingerprint) -> Bool {
  last io.File.sync returned _
    and last disk.read_fingerprint returned written
    and written.sha256 == expected.sha256
}

// Keeps a copy of the picture at `path` that survives a power cut. Fails with `changed` unless it
// has the contents that were reviewed.
pub fn keep(folder: Path, path: Text, reviewed: Fingerprint) {
  claim if succeeds {
    is_written(reviewed) and last io.sync_parent returned _ and remove never called
  }

  kept = own_files.original(folder, path)
  make_private_folder(own_files.originals(folder))
  copy_exactly(disk.to_path(path), kept, reviewed)
  io.sync_parent(kept)
}

// Like `keep`, for an export that's about to be taken out. Its copy is never removed.
pub fn shelve(folder: Path, shelf: Path, path: Text, export: Fingerprint) {
  claim before io.rename_new(_, _, is_durable) { is_durable and is_written(export) }
  claim if succeeds { io.rename_new returned _ }

  place = shelf.inside(path.trim_prefix("/")) else fail io.error(disk.to_path(path), :invalid)
  io.make_folders(own_files.undone(folder))
  make_private_folder(shelf)
  io.make_folders(shelf.inside(names.parent(path).trim_prefix("/")) else shelf)

  // Only a whole copy gets onto the shelf.
  unfinished = own_files.unshelved(folder)
  copy_exactly(disk.to_path(path), unfinished, export)
  io.rename_new(unfinished, place)
}

fn copy_exactly(from: Path, to: Path, expected: Fingerprint) {
  {
    written = write(from, to, expected.stamp, replacing: none)
    if written.sha256 != expected.sha256 { fail io.error(from, :changed) }
  } catch e {
    remove(to)
    fail e
  }
}

// Copies a file, gives the copy the date and permissions in `stamp` if its drive can hold them, and
// returns the fingerprint that it reads back. `replacing` is a file whose owner and ACL it gets.
pub fn write(from: Path, to: Path, stamp: Stamp, replacing: Path?) -> Fingerprint {
  source = file_details.open_regular_file(from)
  io.remove(to, durable: false)  // A crash may have left part of one.
  target = io.create_new(to, replacing)
  set_stamp(target, stamp)  // A private picture stays private while it's written.
  source.read_with(chunk => target.add(chunk))
  set_stamp(target, stamp)
  target.sync()
  target.close()
  disk.read_fingerprint(to) catch names.Doubt(_) { fail io.error(to, :changed) }
}

fn set_stamp(file: io.File, stamp: Stamp) {
  file_details.set_metadata(file, mode: stamp.mode & 0o7777, modified: stamp.modified) catch e {
    if e.reason is not :denied | :unsupported { fail e }
  }
}

// Removes a copy that isn't needed. One that stays only takes up room, so that stops nothing.
pub fn remove(file: Path) {
  as_cleanup(() => io.remove(file, durable: false)) catch e {
    io.print_error("seefirst: can't remove {e.unquoted()}")
  }
}

pub fn remove_all(folder: Path) { io.remove_tree(own_files.originals(folder)) }

// A picture may be private only because its own folder is. Unlike io.make_private_folders, this
// doesn't mind a drive whose files all seem to be another user's.
fn make_private_folder(path: Path) {
  file_details.make_folder(path, 0o700, durable: false) catch io.Error { reason: :exists, .. } {}
  io.sync_parent(path)
}
