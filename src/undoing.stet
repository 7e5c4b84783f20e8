// Puts originals back. This is the only module that writes outside the review's folder.
import io
import ./copies
import ./disk
import ./listing
import ./names
import ./outcome { Miss }
import ./own_files
import ./pictures { Fingerprint, Sight }
import ./replacements { Note }
import ./reviews { Review }
import ./storage

table Refusal | phrase: Str {
  changed     | "changed since it was replaced"
  no_original | "no original was kept"
  bad_copy    | "its copy is damaged or missing"
}

pub data Tally { put_back: Int = 0, misses: List<Miss> = [] }

pub fn Tally.report(self) -> Text {
  rows: List<List<Text>> =
    @misses.sorted_by(miss => miss.name[..]).map(miss => [miss.name, miss.why])
  listing.titled_table("Not put back", rows) + "Put back {@put_back.with_noun("picture")}.\n"
}

// The caller has to hold the lock on the review in `folder`.
pub fn undo(folder: Path, review: Review, paths: Set<Text>) -> Tally {
  // Only a picture that was named and has an original is touched, and it goes by its own record.
  claim before put_back(_, _, path, reviewed, left) {
    paths.has(path)
      and review.pictures.get(path) is some(picture)
      and reviewed == picture.fingerprint
      and review.replaced.get(path) is some(replacement)
      and replacement.has_original
      and left == replacement.left
  }

  // A copy is only dropped once its picture is back.
  claim before storage.add_notes(_, notes) {
    last put_back(_, _, path, _, _) returned _ and notes == [Note { path, event: :put_back }]
  }

  shelf = own_files.unused_shelf(folder)
  var tally = Tally {}
  for path in paths {
    picture = review.pictures[path]
    {
      replacement = review.replaced.get(path) else fail Refusal.no_original
      if not replacement.has_original { fail Refusal.no_original }
      put_back(folder, shelf, path, picture.fingerprint, replacement.left)
      storage.add_notes(folder, [Note { path, event: :put_back }])
      tally.put_back += 1
    } catch e {
      why: Text = match e {
        Refusal(refusal) => refusal.phrase
        io.Error(failure) => failure.unquoted()
      }

      tally.misses.push(Miss { name: picture.name, why })
    }
  }

  tally
}

// Once this returns, the original is at `path` and survives a power cut there.
fn put_back(folder: Path, shelf: Path, path: Text, reviewed: Fingerprint, left: Sight?) {
  // What goes back has just been read, and is exactly what she reviewed.
  claim before move_in(_, _, _, _, _) { last copies.write returned reviewed }

  // It never replaces a file that has changed since the pass left it, or goes through a link.
  claim before move_in(_, _, _, to, seen) {
    to == path and (seen == :missing or (seen is :file(_) and (left is none or left == seen)))
  }

  claim if succeeds {
    move_in returned _ or last disk.look_at(path) returned :file(reviewed)
  }

  now = disk.look_at(path)
  if now == :elsewhere { fail Refusal.changed }

  draft = own_files.draft(folder, path)
  copies.remove(draft)  // An `undo` that was killed may have left it.

  // Or that may have put the original back, without noting it.
  if now == :file(reviewed) {
    io.sync(disk.to_path(path))
    io.sync_parent(disk.to_path(path))
    return
  }

  if now != :missing and left is some(noted) and now != noted { fail Refusal.changed }
  {
    write_draft(own_files.original(folder, path), draft, path, reviewed)
    move_in(folder, shelf, draft, path, now)
  } catch e {
    copies.remove(draft)
    fail e
  }
}

fn write_draft(kept: Path, draft: Path, path: Text, reviewed: Fingerprint) {
  if io.stat(kept)?.kind != :file { fail Refusal.bad_copy }
  written = copies.write(kept, draft, reviewed.stamp, replacing: disk.to_path(path))
  if written.sha256 != reviewed.sha256 { fail Refusal.bad_copy }
  if written.stamp != reviewed.stamp {
    fail io.Error { path: "{path} (its date and permissions)", reason: :unsupported }
  }
}

// Puts the draft in place in one step. `seen` is what was there a moment ago.
fn move_in(folder: Path, shelf: Path, draft: Path, path: Text, seen: Sight) {
  // A file is only replaced if it has just been seen to be the one that's on the shelf.
  claim before io.rename(_, _, _) {
    seen is :file(export)
      and copies.shelve(_, _, path, export) returned _
      and last disk.look_at(path) returned seen
  }

  claim if succeeds { io.rename returned _ or io.rename_new returned _ }

  target = disk.to_path(path)
  if seen is :file(export) {
    rule_out_writers(target)
    copies.shelve(folder, shelf, path, export)
    rule_out_writers(target)
  }

  // She may have saved the file during the copying. Nothing may wait for the disk between this
  // check and the rename, so the sync comes afterwards.
  if disk.look_at(path) != seen { fail Refusal.changed }
  if seen is :file(_) {
    io.rename(draft, target, durable: false)
  } else {
    io.rename_new(draft, target, durable: false)
  }

  io.sync_parent(target)
}

// What another program wrote next would go to a file that no longer has a name.
fn rule_out_writers(file: Path) {
  if io.is_open_for_writing(file) == true { fail io.error(file, :busy) }
}
