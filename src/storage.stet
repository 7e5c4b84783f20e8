// Keeps the review in a folder of its own. Nothing else in this program writes a file.
import error
import io
import json
import ./reviews { Review }

// Long enough for another command to save a decision, but not for it to run the tool.
const lock_wait = 2s

// Keeps other commands from changing the review or running its tool, until the result is dropped.
pub fn lock(folder: Path) -> io.Lock {
  io.lock("{folder}/", lock_wait) catch e {
    match e.reason {
      :missing => fail no_review(folder)
      :busy => fail error.other("the review is in use by another seefirst command")
      else => fail e
    }
  }
}

pub fn create_and_lock(folder: Path) -> io.Lock {
  io.make_folders(folder)
  lock(folder)
}

// Returns none if there's no review yet.
pub fn find(folder: Path) -> Review? {
  saved = io.read(file_in(folder)) catch io.Error { reason: :missing, .. } { return none }
  json.decode_saved<Review>(saved) catch e {
    fail error.other("{file_in(folder)} isn't a review: {e}")
  }
}

pub fn load(folder: Path) -> Review { find(folder) else fail no_review(folder) }

// The caller has to hold the lock.
pub fn save(folder: Path, review: Review) { io.save(file_in(folder), json.encode(review)) }

// Saves all of a change or, if it fails, none. Returns the review as it is now.
pub fn update<E>(folder: Path, change: fn(edit Review) fails E) -> Review {
  _lock = lock(folder)
  var review = load(folder)
  change(edit review)
  save(folder, review)
  review
}

fn file_in(folder: Path) -> Path { "{folder}/review.json" }

fn no_review(folder: Path) -> error.Error {
  error.other("there's no review in {folder}, so begin with `seefirst collect`")
}
