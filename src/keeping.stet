// Keeps track of what one second pass replaces, in a way that outlasts a crash.
import io
import ./decisions { Verdict }
import ./disk
import ./replacements { Note, Replacement }
import ./reviews { Review }
import ./storage

// `ready` has the pictures whose yes may be typed, by path.
pub type Keeper { folder: Path, pub readonly ready: Map<Text, Replacement> = Map() }

// The caller has to hold the lock on the review in `folder`.
pub fn Keeper.new(folder: Path) -> Keeper { Keeper { folder } }

// Gets a picture ready for its yes. That's done only once, though its question may be drawn again
// before the answer is typed.
pub fn Keeper.prepare(edit self, path: Text, verdict: Verdict) {
  if @ready.has(path) { return }

  // The pass's closing notes say the same and more, and a failure to save those is reported.
  replacement = Replacement { verdict }
  storage.add_notes(@folder, [Note { path, event: :expected(replacement) }]) catch io.Error(_) {}
  @ready[path] = replacement
}

// Takes back `prepare`, so that a crash doesn't get someone else's change taken for the tool's.
pub fn Keeper.withdraw(edit self, path: Text) {
  if not @ready.has(path) { return }

  // If this fails, the closing notes say it.
  storage.add_notes(@folder, [Note { path, event: :not_replaced }]) catch io.Error(_) { return }
  _ = @ready.swap_remove(path)
}

// Says how the pass has left each picture that was made ready. The tool has to have ended.
pub fn Keeper.closing_notes(self, review: Review, with_yes: Set<Text>) -> List<Note> {
  var notes = List<Note>()
  for path, replacement in @ready {
    left = some(disk.look_at(path)) catch _ { none }
    is_replaced = with_yes.has(path) and left != :file(review.pictures[path].fingerprint)
    notes.push(Note {
      path,
      event: if is_replaced {
        :replaced(Replacement { ..replacement, left })
      } else {
        :not_replaced
      },
    })
  }

  notes
}
