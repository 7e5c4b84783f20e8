// Sets what the second pass did beside what the owner approved, and reports it.
import ./decisions { is_approved }
import ./listing
import ./phrases
import ./replacements { Note }
import ./reviews { Review }
import ./second_pass { Reason, Reply, is_asked_again }
import ./session { Ending }

// An approved file that got no yes.
pub data Miss { name: Text, why: Text }

pub data Outcome {
  yes_count: Int,
  no_count: Int,
  misses: List<Miss>,
  asked_again: List<Text>,  // the names of the pictures whose yes the tool may have rejected
  half_written: Text?,      // the name of the one that it may have been stopped while writing
  kept_sizes: List<Int>,    // of the originals that this pass kept
  ending: Ending,
}

// `notes` are those that the pass closed with.
pub fn Outcome.new(review: Review, replies: [Reply], ending: Ending, notes: [Note]) -> Outcome {
  // An approved picture that got no yes is always reported, unless an earlier pass replaced it.
  claim every path, picture in review.pictures {
    if is_approved(picture, review.rules) and not review.replaced.has(path) {
      (any reply in replies { reply.path == path and reply.reason.answer() == :yes })
        or (any miss in result.misses { miss.name == picture.name })
    }
  }

  // So is one that was asked about again after its yes, and no other is said to have been.
  claim every path, picture in review.pictures {
    if is_asked_again(path, replies) { result.asked_again.has(picture.name) }
  }

  claim every name in result.asked_again {
    any path, picture in review.pictures { picture.name == name and is_asked_again(path, replies) }
  }

  repeated = paths_asked_again(replies)
  var asked_again = List<Text>()
  for path, picture in review.pictures {
    if repeated.has(path) { asked_again.push(picture.name) }
  }

  yes_count = replies.count(reply => reply.reason.answer() == :yes)
  Outcome {
    yes_count,
    no_count: replies.size - yes_count,
    misses: misses_of(review, replies),
    asked_again,
    half_written: if ending.is_cut_short() { last_written(review, replies, notes) } else { none },
    kept_sizes: sizes_of_originals(review, notes),
    ending,
  }
}

fn misses_of(review: Review, replies: [Reply]) -> List<Miss> {
  var first_reasons = Map<Text, Reason>()
  for reply in replies {
    invariant every path, reason in first_reasons {
      any seen in replies { seen.path == path and seen.reason == reason }
    }

    if reply.path is some(path) and not first_reasons.has(path) {
      first_reasons[path] = reply.reason
    }
  }

  var misses = List<Miss>()
  for path, picture in review.pictures {
    // Each approved picture so far has had its yes, or is among the misses.
    invariant every done, seen in review.pictures {
      if not _rest.has(done) and is_approved(seen, review.rules) and not review.replaced.has(done) {
        (first_reasons.get(done) is some(reason) and reason.answer() == :yes)
          or (any miss in misses { miss.name == seen.name })
      }
    }

    if review.replaced.has(path) { continue }
    reason: read Reason? = first_reasons.get(path)
    if decisions.settle(picture, review.rules).answer() == :yes and reason?.answer() != :yes {
      misses.push(Miss {
        name: picture.name,
        why: reason?.phrase() else "no question was clearly about it",
      })
    }
  }

  misses
}

fn paths_asked_again(replies: [Reply]) -> Set<Text> {
  claim every path: Text { result.has(path) == is_asked_again(path, replies) }

  var with_yes = Set<Text>(), repeated = Set<Text>()
  for at, reply in replies {
    invariant every path: Text {
      with_yes.has(path)
        == any first in replies[..at] { first.path == path and first.reason.answer() == :yes }
    }

    invariant every path: Text { repeated.has(path) == is_asked_again(path, replies[..at]) }

    if reply.likely_path is some(path) and with_yes.has(path) { repeated.add(path) }
    if reply.path is some(path) {
      if with_yes.has(path) { repeated.add(path) }
      if reply.reason.answer() == :yes { with_yes.add(path) }
    }
  }

  repeated
}

// Returns the name of the picture that got the last yes, if the pass left it changed.
fn last_written(review: Review, replies: [Reply], notes: [Note]) -> Text? {
  last_yes = try replies.last_where(reply => reply.reason.answer() == :yes)
  changed = try notes.first_where(note => note.path == last_yes.path and note.event is :replaced(_))
  review.pictures[changed.path].name
}

fn sizes_of_originals(review: Review, notes: [Note]) -> List<Int> {
  notes
    .filter(note => note.event is :replaced(replacement) and replacement.has_original)
    .map(note => review.pictures[note.path].fingerprint.stamp.size)
}

pub fn Outcome.is_as_planned(self) -> Bool {
  @ending == :exited(0) and @misses.is_empty() and @asked_again.is_empty()
}

pub fn Outcome.report(self) -> Text {
  missed: List<List<Text>> = @misses.map(miss => [miss.name, miss.why])
  doubtful: List<List<Text>> = @asked_again.map(name => [name, "asked about again after its yes"])
  var text = listing.titled_table("Approved, but not replaced", missed)
  text += listing.titled_table("Approved, but perhaps not replaced", doubtful)
  if @half_written is some(name) {
    text += listing.titled_table("Replaced, but perhaps not whole", [
      [name, "the pass ended early"],
    ])
  }

  text += "Typed {@yes_count} yes and {@no_count} no.\n"
  if not @kept_sizes.is_empty() { text += "Kept {phrases.originals(@kept_sizes)}, for undo.\n" }
  text
}
