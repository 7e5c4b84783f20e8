// Keeps the originals that one second pass replaces, in a way that outlasts a crash.
import ./copies
import ./decisions { Verdict }
import ./disk
import ./pictures { Fingerprint }
import ./replacements { Event, Note, Replacement }
import ./storage

pub type Keeper {
  folder: Path,
  pub readonly keeps_copies: Bool,
  pub tool_process: Int? = none,  // the number of the tool's first process
  // each picture that may have a copy or a note, as reviewed
  begun: Map<Text, Fingerprint> = Map(),
  pub readonly ready: Map<Text, Replacement> = Map(),  // those whose yes may be typed
}

// The caller has to hold the lock on the review in `folder`.
pub fn Keeper.new(folder: Path, keeps_copies: Bool) -> Keeper { Keeper { folder, keeps_copies } }

// Gets a picture ready for its yes, and fails if no copy can be kept. That's done only once, though
// its question may be drawn again before the answer is typed.
pub fn Keeper.prepare(edit self, path: Text, reviewed: Fingerprint, verdict: Verdict) {
  // A picture is only made ready once its copy is kept, and the note that leads `undo` to it is
  // saved.
  claim if succeeds and @keeps_copies and not (old @ready).has(path) {
    copies.keep(_, path, reviewed) returned _
      and last storage.add_notes(_, notes) returned _
      and notes is [note]
      and note.path == path
      and note.event is :expected(noted, _)
      and noted == Replacement { verdict, has_original: true }
  }

  claim every other: Text {
    @ready.has(other) == ((old @ready).has(other) or (succeeds and other == path))
  }

  claim @keeps_copies or (succeeds and copies.keep never called)
  claim if fails { copies.keep failed _ or storage.add_notes failed _ }

  if @ready.has(path) { return }

  @begun[path] = reviewed
  if @keeps_copies { copies.keep(@folder, path, reviewed) }
  replacement = Replacement { verdict, has_original: @keeps_copies }
  storage.add_notes(@folder, [
    Note { path, event: :expected(replacement, @tool_process) },
  ]) catch e {
    // With no copy for `undo` to find, it's enough that the closing notes are saved or reported.
    if @keeps_copies { fail e }
  }

  @ready[path] = replacement
}

// Takes back `prepare`, so that a crash doesn't get someone else's change taken for the tool's.
pub fn Keeper.withdraw(edit self, path: Text) {
  _ = @ready.swap_remove(path)

  // The closing notes say this too, and a failure to save those is reported.
  storage.add_notes(@folder, [Note { path, event: :not_replaced }]) catch _ {}
}

// Says how the pass has left each picture that was prepared. The tool has to have ended.
pub fn Keeper.closing_notes(self, with_yes: Set<Text>) -> List<Note> {
  // The copy of a picture that got a yes is only dropped if the file was seen to be unchanged.
  claim every note in result {
    if note.event is :replaced(_) {
      with_yes.has(note.path) and disk.is_unchanged(note.path, _) returned false
    } else {
      not with_yes.has(note.path)
        or not @ready.has(note.path)
        or disk.is_unchanged(note.path, _) returned true
    }
  }

  var notes = List<Note>()
  for path, reviewed in @begun {
    event: Event = if with_yes.has(path) and @ready.get(path) is some(expected) {
      result_of_yes(path, reviewed, expected)
    } else {
      :not_replaced
    }

    notes.push(Note { path, event })
  }

  notes
}

fn result_of_yes(path: Text, reviewed: Fingerprint, expected: Replacement) -> Event {
  if disk.is_unchanged(path, reviewed) { return :not_replaced }

  // Only `undo` asks how the file was left, so without an original it needn't be read.
  if not expected.has_original { return :replaced(expected) }
  :replaced(Replacement { ..expected, left: some(disk.look_at(path)) catch _ { none } })
}
