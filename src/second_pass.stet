// Runs the tool again, and types the owner's decisions.
import io
import net
import ./decisions { Verdict, is_approved }
import ./disk { Listings, Location }
import ./keeping { Keeper }
import ./names { Doubt, Question }
import ./phrases
import ./pictures { Answer, Fingerprint }
import ./reviews { Review }
import ./session { Ending, Session }

// Why a question gets the answer that it does.
pub type Reason =
  | settled(Verdict)
  | unclear(Doubt)
  | not_reviewed
  | changed
  | already_replaced
  | no_copy

// `path` is the file that the question was about, if that's known. `likely_path` is one that it
// seems to be about, which is sure enough for the report but not for a yes.
pub data Reply { path: Text?, reason: Reason, likely_path: Text? = none }

// A question that got a yes, and the file that it led to then.
data Yes { question: Question, path: Text }

pub fn Reason.answer(self) -> Answer {
  match self {
    :settled(verdict) => verdict.answer()
    :unclear(_) | :not_reviewed | :changed | :already_replaced | :no_copy => :no
  }
}

pub fn Reason.phrase(self) -> Text {
  match self {
    :settled(verdict) => phrases.for_verdict(verdict)
    :unclear(doubt) => phrases.for_doubt(doubt)
    :not_reviewed => "not in the review"
    :changed => phrases.changed
    :already_replaced => "already replaced"
    :no_copy => "no copy could be kept"
  }
}

spec fn has_no_second_yes(replies: [Reply]) -> Bool {
  every at, reply in replies {
    if reply.reason.answer() == :yes {
      every earlier in replies[..at] { earlier.path != reply.path }
    }
  }
}

// Whether the file got a yes, and a later question was about it too.
pub spec fn is_asked_again(path: Text, replies: [Reply]) -> Bool {
  any at, again in replies {
    (again.path == path or again.likely_path == path)
      and any first in replies[..at] { first.path == path and first.reason.answer() == :yes }
  }
}

// Returns the replies that were typed, in order.
pub fn apply(review: Review, edit keeper: Keeper) -> (List<Reply>, Ending) {
  // What's typed is the reply that was just worked out, for the question that was just asked.
  claim before Session.answer(_, answer, _) {
    last Session.next returned :asked(asked)
      and last reply_to(used, question, _, _) returned reply
      and identical(used, review)
      and question == asked
      and answer == reply.reason.answer()
  }

  // Whatever the review holds, a file whose folder would be a guess is never replaced.
  claim before Session.answer(_, answer, _) {
    last Session.next returned :asked(asked) and (answer == :no or not asked.is_folder_guessed())
  }

  // Nor is a yes typed where an earlier question might take it.
  claim before Session.answer(_, answer, _) {
    last Session.next returned :asked(asked) and (answer == :no or not asked.is_out_of_turn)
  }

  // Nor for what may be a DOS alias, though an older review may have approved a file that it fits.
  claim before Session.answer(_, answer, _) {
    last Session.next returned :asked(asked) and (answer == :no or not asked.may_be_dos_alias)
  }

  // The reason that's shown is that reply's too.
  claim before Session.answer(_, _, shown) {
    last reply_to returned reply and shown == reply.reason.phrase()
  }

  // No question is passed over, and the pass goes on until the session ends.
  claim before Session.next(_) { Session.answer.calls.size == Session.next.calls.size }
  claim if succeeds {
    last Session.next returned :ended(ending) and result.1 == ending
  }

  // A file only counts as answered if an earlier question was about it.
  claim before reply_to(_, _, answered, _) {
    every path in answered {
      any reply_to(_, _, _, _) returned earlier { earlier.path == path }
    }
  }

  // Each answer that was typed is reported, and only the first about a file can be yes.
  claim if succeeds {
    result.0.size == Session.answer.calls.count(call => call.result == true)
  }

  claim if succeeds { has_no_second_yes(result.0) }

  // Questions are read, and answers typed, by the options that the review was collected with.
  claim before Session.next(running) { running.tool == review.tool }
  claim before Session.answer(running, _, _) { running.tool == review.tool }
  claim never uses Net.write except [Session.answer]

  var running = Session.start(review.tool), replies = List<Reply>(), answered = Set<Text>()
  var yeses = Map<Text, List<Yes>>()  // by the name that was shown
  keeper.tool_process = running.process()
  loop {
    invariant replies.size == Session.answer.calls.count(call => call.result == true)
    invariant every reply in replies {
      if reply.path is some(path) { answered.has(path) }
    }

    question = match running.next() {
      :asked(asked) => asked
      :ended(ending) => return (replies, ending)
    }

    reply = reply_to(review, question, answered, edit keeper)
    likely_path = likely_file(question, yeses)
    if not running.answer(reply.reason.answer(), reply.reason.phrase()) { continue }
    if reply.path is some(path) {
      answered.add(path)
      if reply.reason.answer() == :yes {
        yeses.get_or_insert(question.name, []).push(Yes { question, path })
      }
    }

    replies.push(Reply { ..reply, likely_path })
  }
}

pub fn paths_with_yes(replies: [Reply]) -> Set<Text> {
  Set.of(
    replies.filter(reply => reply.reason.answer() == :yes).filter_map(reply => copy reply.path)
  )
}

// A question that comes again may not lead to its file again. The tool may have moved or copied
// that meanwhile, or have left another question unanswered.
fn likely_file(question: Question, yeses: Map<Text, List<Yes>>) -> Text? {
  if yeses.get(question.name) is some(namesakes)
      and namesakes.last_where(earlier => question.repeats(earlier.question)) is some(yes) {
    return yes.path
  }

  if not question.is_out_of_turn { return none }
  var listings = Listings()
  found = disk.locate(Question { ..question, is_out_of_turn: false }, edit listings) catch _ {
    return none
  }

  found.path
}

// Looks at the disk afresh for each question, since the tool and other programs keep changing it.
// `answered` has the files that this run has already been asked about.
fn reply_to(review: Review, question: Question, answered: Set<Text>, edit keeper: Keeper) -> Reply {
  // A yes is for the one file that the question leads to. She reviewed and approved that file, and
  // it has just been read and found unchanged.
  claim if result.reason.answer() == :yes {
    result.path is some(path)
      and last disk.locate(question, _) returned found
      and found.path == path
      and review.pictures.get(path) is some(reviewed)
      and is_approved(reviewed, review.rules)
      and last disk.fingerprint(path) returned now
      and now == reviewed.fingerprint
  }

  // It has been prepared for that yes, and that hasn't been taken back.
  claim if result.reason.answer() == :yes {
    result.path is some(path)
      and review.pictures.get(path) is some(reviewed)
      and last Keeper.prepare(_, path, reviewed.fingerprint, verdict) returned _
      and result.reason == :settled(verdict)
      and Keeper.withdraw never called
  }

  // The copy of a picture that has had its answer, or is replaced, is never touched.
  claim before Keeper.prepare(_, path, _, _) {
    not answered.has(path) and not review.replaced.has(path)
  }

  claim before Keeper.withdraw(_, path) { not answered.has(path) and not review.replaced.has(path) }

  // An edit that comes during the copying is noticed.
  claim after Keeper.prepare(_, path, _, _) returned _ { disk.fingerprint(path) called }

  // The folders that the name was matched against were listed for this very question.
  claim before disk.locate(_, listings) { listings.by_root.is_empty() }

  // Unless it was set apart, a question is looked up, and so is the fingerprint of an approved
  // file that isn't replaced yet. If that's unchanged and could be prepared, it gets its yes.
  claim review.doubt_about(question) is not none
    or disk.locate(question, _) failed _
    or (last disk.locate(question, _) returned found and result.path == found.path)
  claim if result.path is some(path)
      and not answered.has(path)
      and not review.replaced.has(path)
      and review.pictures.get(path) is some(reviewed)
      and is_approved(reviewed, review.rules) {
    result.reason.answer() == :yes
      or (result.reason == :no_copy and Keeper.prepare failed _)
      or disk.fingerprint(path) failed _
      or (last disk.fingerprint(path) returned now and now != reviewed.fingerprint)
  }

  // The verdict is the one on the list. It's only set aside for a file that she approved.
  claim if result.reason is :settled(verdict) {
    result.path is some(path)
      and review.pictures.get(path) is some(reviewed)
      and verdict == decisions.settle(reviewed, review.rules)
  }

  claim if result.path is some(path)
      and not answered.has(path)
      and not review.replaced.has(path)
      and review.pictures.get(path) is some(reviewed)
      and not is_approved(reviewed, review.rules) {
    result.reason is :settled(_)
  }

  // What the list shows as always declined is declined, and so is a second question about a file.
  claim if review.unclear.has(question) or review.unclear.has(Question { ..question, rivals: [] }) {
    result.reason.answer() == :no
  }

  claim if result.path is some(path) and answered.has(path) { result.reason.answer() == :no }

  // A picture is never replaced twice, whatever she has decided since.
  claim (result.reason == :already_replaced)
    == (result.path is some(path) and review.replaced.has(path))

  if review.doubt_about(question) is some(doubt) {
    return Reply { path: none, reason: :unclear(doubt) }
  }

  var listings = Listings()
  Location { path, .. } = disk.locate(question, edit listings) catch doubt {
    return Reply { path: none, reason: :unclear(doubt) }
  }

  if review.replaced.has(path) { return Reply { path, reason: :already_replaced } }
  if answered.has(path) { return Reply { path, reason: :unclear(:repeated) } }

  picture = review.pictures.get(path) else return Reply { path, reason: :not_reviewed }
  verdict = decisions.settle(picture, review.rules)
  if verdict.answer() == :yes {
    // This takes a while, so the file is checked afterwards.
    var failure: io.Error? = none
    keeper.prepare(path, picture.fingerprint, verdict) catch e { failure = e }
    if reason_to_withdraw(path, picture.fingerprint, failure) is some(reason) {
      keeper.withdraw(path)
      return Reply { path, reason }
    }
  }

  Reply { path, reason: :settled(verdict) }
}

// Returns none if the file is as she reviewed it, and there was no failure to keep its copy.
fn reason_to_withdraw(path: Text, reviewed: Fingerprint, failure: io.Error?) -> Reason? {
  now = disk.fingerprint(path) catch doubt { return :unclear(doubt) }
  if now != reviewed { return :changed }
  cause = try failure
  io.print_error("seefirst: can't keep a copy: {cause.unquoted()}")
  :no_copy
}
