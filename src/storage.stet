// Keeps the review in a folder of its own. Saving all of it for each picture would be slow, so what
// happens to single pictures is added to a file of notes, which counts as part of the review.
import error
import io
import json
import tasks
import ./copies
import ./disk
import ./launcher
import ./own_files
import ./processes
import ./replacements { Event, Note }
import ./reviews { Review }

// Long enough for another command to save a decision, but not for it to run the tool.
const lock_wait = 2s

// Keeps other commands from changing the review or running its tool, until the result is dropped.
pub fn lock(folder: Path) -> io.Lock {
  held = io.lock(own_files.locked(folder), lock_wait) catch e {
    match e.reason {
      :missing => fail no_review(folder)
      :busy => fail error.other("the review is in use by another seefirst command")
      else => fail e
    }
  }

  wait_for_killed_pass(folder)
  held
}

// Its tool has a few seconds to end, and may yet act on a yes. No copy may be dropped until then.
fn wait_for_killed_pass(folder: Path) {
  tool_processes = latest_events(read_notes(folder))
    .filter_map((_, event) => if event is :expected(_, process) { process } else { none })
  deadline = Clock.monotonic() + launcher.stop_grace + 1s
  for process in Set.of(tool_processes) {
    while not processes.session_members(process).is_empty() and Clock.monotonic() < deadline {
      _ = tasks.sleep(50ms)
    }
  }
}

pub fn create_and_lock(folder: Path) -> io.Lock {
  io.make_folders(folder)
  lock(folder)
}

// Returns none if there's no review yet.
pub fn find(folder: Path) -> Review? {
  // The notes are read first, since a command that saves meanwhile moves them into the review.
  notes = read_notes(folder)
  file = own_files.review(folder)
  saved = io.read(file) catch io.Error { reason: :missing, .. } { return none }
  var review = json.decode_saved<Review>(saved) catch e {
    fail error.other("{file} isn't a review: {e}")
  }

  for note in notes + missing_notes(review, notes) { review.take_in(note) }
  review
}

pub fn load(folder: Path) -> Review { find(folder) else fail no_review(folder) }

// The caller has to hold the lock.
pub fn save(folder: Path, review: Review) {
  // The notes move into the review that they're about, so that no crash leaves them with this one.
  if io.exists(own_files.notes(folder)) {
    if find(folder) is some(earlier) {
      recover(folder, earlier)

      // If a power cut brought a copy back, its picture might no longer be in the review.
      io.sync(own_files.originals(folder))
      io.save(own_files.review(folder), json.encode(earlier))
    }

    io.remove(own_files.notes(folder))
  }

  io.save(own_files.review(folder), json.encode(review))
}

// Saves notes so that they and all earlier ones survive a power cut, and drops the copies that they
// say aren't needed. The caller has to hold the lock.
pub fn add_notes(folder: Path, notes: [Note]) {
  if notes.is_empty() {
    io.sync(own_files.notes(folder))  // A killed command may have left its last note unsynced.
    return
  }

  // This comes first, to make room on a full disk.
  for note in notes {
    if note.event is :not_replaced | :put_back {
      copies.remove(own_files.original(folder, note.path))
    }
  }

  io.append_lines(own_files.notes(folder), notes.map(note => json.encode(note) + "\n").join(""))
}

// Notes what a pass that was killed has replaced. The caller has to hold the lock.
pub fn recover(folder: Path, review: Review) {
  add_notes(folder, missing_notes(review, read_notes(folder)))

  // It may have made a copy, or part of one, that it didn't get to note.
  for path, picture in review.pictures {
    kept = own_files.original(folder, path)
    if not review.replaced.has(path)
        and io.exists(kept)
        and disk.is_unchanged(path, picture.fingerprint) {
      add_notes(folder, [Note { path, event: :not_replaced }])
    }
  }
}

// Saves all of a change or, if it fails, none. Returns the review as it is now.
pub fn update<E>(folder: Path, change: fn(edit Review) fails E) -> Review {
  _lock = lock(folder)
  var review = load(folder)
  change(edit review)
  save(folder, review)
  review
}

// A line that a crash has cut short is left out. Nothing was done on the strength of it.
fn read_notes(folder: Path) -> List<Note> {
  saved = io.read(own_files.notes(folder)) catch io.Error { reason: :missing, .. } { return [] }
  saved.split('\n').filter_map(line => some(json.decode_saved<Note>(line)) catch _ { none })
}

fn latest_events(notes: [Note]) -> Map<Text, Event> {
  Map.of(notes, note => (copy note.path, copy note.event))
}

// Says what has come of each yes whose pass is still running or was killed, going by its file.
fn missing_notes(review: Review, notes: [Note]) -> List<Note> {
  var missing = List<Note>()
  for path, latest in latest_events(notes) {
    if latest is :expected(replacement, _) and review.pictures.get(path) is some(picture) {
      is_unchanged = disk.is_unchanged(path, picture.fingerprint)
      missing.push(Note {
        path,
        event: if is_unchanged { :not_replaced } else { :replaced(replacement) },
      })
    }
  }

  missing
}

fn no_review(folder: Path) -> error.Error {
  error.other("there's no review in {folder}, so begin with `seefirst collect`")
}
