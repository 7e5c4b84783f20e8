// seefirst: see every overwrite question of a batch tool before answering any.
import cli
import error
import exec
import file_details
import io
import sockets
import system
import unix
import zone { Zone }
import ./arguments { Action, Arguments }
import ./copies
import ./disk
import ./first_pass
import ./keeping { Keeper }
import ./launcher
import ./listing
import ./moves
import ./operands
import ./outcome { Outcome }
import ./own_files
import ./phrases
import ./pictures { Answer }
import ./refreshing
import ./replacements { Note, Replacement }
import ./reviews { Review }
import ./second_pass
import ./session { Ending }
import ./storage
import ./tools { Tool }
import ./undoing

// Only the tool and `undo` ever change a picture.
claim never uses files except [
  files.read,
  Exec.open_stream,
  exec.start,
  storage.lock,
  storage.create_and_lock,
  storage.save,
  storage.add_notes,
  copies.keep,
  copies.remove_all,
  undoing.undo,
]

// Nothing but `undo` writes outside the review's folder. These are the only ways to change a file,
// and each one that makes, writes or removes it by its path has a rule below.
claim never uses files except [
  files.read,
  Exec.open_stream,
  exec.start,
  undoing.undo,
  io.make_folders,
  io.lock,
  io.save,
  io.append_lines,
  io.create_new,
  file_details.make_folder,
  io.remove,
  io.remove_tree,
  io.File.add,
  io.File.sync,
  io.File.close,
  file_details.set_metadata,
  io.sync,
  io.sync_parent,
]

// The tool's end of its terminal is opened just to read.
claim before Exec.open_stream(_, way) { way == :reads }

spec fn may_write(path: Path) -> Bool {
  last cli.read<Arguments> returned given
    and (given.action is :undo(_, _) or own_files.is_in_review(path, given.folder()))
}

claim before io.make_folders(path, _) { may_write(path) }
claim before io.lock(path, _, _) { may_write(path) }
claim before io.save(path, _, _) { may_write(path) }
claim before io.append_lines(path, _, _, _) { may_write(path) }
claim before io.create_new(path, _) { may_write(path) }
claim before file_details.make_folder(path, _, _) { may_write(path) }
claim before io.remove(path, _) { may_write(path) }
claim before io.remove_tree(path, _) { may_write(path) }

// What's saved is a first pass's own review, the saved one with other decisions, or the two merged.
// So only a first pass adds a picture, and no command brings a listed one's fingerprint up to date.
claim before storage.save(_, now) {
  (last first_pass.collect returned (collected, _) and identical(now, collected))
    or (last storage.load returned was and now.has_same_findings(was))
    or is_refreshed(now)
}

// Whether this is the saved review, merged with a first pass that ran to its end.
spec fn is_refreshed(now: Review) -> Bool {
  last storage.load returned was
    and last first_pass.collect returned (collected, ending)
    and collected.is_complete
    and ending != :interrupted
    and last refreshing.merge(earlier, found) returned merged
    and identical(earlier, was)
    and identical(found, collected)
    and identical(now, merged)
}

table Status | exit_code: u8 {
  done       | 0
  incomplete | 1  // not everything went as planned
  refused    | 2
}

fn main() -> u8 {
  given = cli.read<Arguments>("seefirst") catch e { return cli.report(e) }
  status = run(given) catch e {
    return io.report(Status.refused.exit_code, "seefirst: {system.unquoted_line("{e}")}")
  }

  status.exit_code
}

spec fn is_decision_for(action: Action, was: Review, now: Review) -> Bool {
  match action {
    :rule(answer, _, _) => identical(now.pictures, was.pictures)
      and now.rules.last() is some(added)
      and added.answer == answer
      and now.rules == was.rules + [added]
    :unrule(number) => identical(now.pictures, was.pictures)
      and any at, rule in was.rules { rule.number == number and now.rules == was.rules.without(at) }
    :choose(answer, _) => now.rules == was.rules and has_named_choices(was, now, answer)
    :unchoose(_) => now.rules == was.rules and has_named_choices(was, now, none)
    :collect(_, _, _) | :refresh | :list | :apply(_) | :undo(_, _) | :discard => false
  }
}

// Whether each picture that she named has this choice, and each other one has the choice it had.
spec fn has_named_choices(was: Review, now: Review, choice: Answer?) -> Bool {
  every path, picture in now.pictures {
    was.pictures.get(path) is some(earlier)
      and picture.choice == if operands.path_named returned path { choice } else { earlier.choice }
  }
}

fn run(given: Arguments) -> Status {
  // A command for rules leaves the choices alone, and one for choices leaves the rules alone.
  claim before storage.save(_, now) {
    given.action is :collect(_, _, _)
      or (given.action is :refresh and is_refreshed(now))
      or (last storage.load returned was and is_decision_for(given.action, was, now))
  }

  claim before undoing.undo(_, _, _) { given.action is :undo(_, _) }

  // The originals are only deleted at her word, and by `collect` only once its review is saved.
  claim before copies.remove_all(_) {
    given.action is :discard
      or (given.action is :collect(_, _, options)
        and options.start_over
        and storage.save returned _)
  }

  // A pass starts with nothing ready, and keeps copies unless she says not to.
  claim before second_pass.apply(_, keeper) {
    given.action is :apply(options)
      and keeper.keeps_copies != options.no_copies
      and keeper.ready.is_empty()
  }

  folder = given.folder()
  local = zone.local(system.time_zone())
  match given.action {
    :collect(program, rest, options) =>
      collect(folder, options.to_tool(program, rest.texts()), options.start_over, local)
    :refresh => refresh(folder, local)
    :list => list(folder, local)
    :rule(answer, pattern, selection) => decide(
      folder,
      local,
      review => _ = review.add_rule(answer, selection.conditions(pattern, local)),
    )
    :unrule(number) => decide(folder, local, review => review.remove_rule(number))
    :choose(answer, files) => decide(folder, local, review => choose(edit review, files, answer))
    :unchoose(files) => decide(folder, local, review => choose(edit review, files, none))
    :apply(options) => apply(folder, keeps_copies: not options.no_copies)
    :undo(files, options) => undo(folder, files, options.all)
    :discard => discard(folder)
  }
}

fn list(folder: Path, local: Zone) -> Status {
  claim before listing.whole_list(shown, changes, _) {
    last storage.load(folder) returned saved
      and identical(shown, saved)
      and last visible_changes(checked) returned found
      and identical(checked, saved)
      and identical(changes, found)
  }

  review = storage.load(folder)
  io.write_stdout(listing.whole_list(review, visible_changes(review), local))
  :done
}

fn decide<E>(folder: Path, local: Zone, change: fn(edit Review) fails E) -> Status {
  review = storage.update(folder, change)
  io.write_stdout(listing.summary(review, visible_changes(review), local))
  :done
}

fn choose(edit review: Review, files: [cli.File], choice: Answer?) {
  claim review.has_same_findings(old review) and review.rules == old review.rules
  claim has_named_choices(old review, review, choice)
  claim if succeeds { operands.path_named.calls.size == files.size }

  for file in files {
    path = operands.to_decide(review, file)
    review.pictures[path].choice = choice
  }
}

fn collect(folder: Path, tool: Tool, may_discard: Bool, local: Zone) -> Status {
  _lock = storage.create_and_lock(folder)
  if storage.find(folder) is some(earlier) and not may_discard {
    if not earlier.paths_with_originals().is_empty() {
      fail error.other(
        "{folder} holds originals that `undo` could put back. To discard them and your decisions, add --start-over"
      )
    }

    if earlier.has_decisions() {
      fail error.other(
        "{folder} holds your decisions from an earlier review. To discard them, add --start-over"
      )
    }
  }

  review = run_first_pass(tool) else {
    io.print_error("seefirst: no review was saved")
    return :incomplete
  }

  storage.save(folder, review)
  if may_discard { copies.remove_all(folder) }
  io.write_stdout(listing.whole_list(review, Map(), local))
  if review.is_complete { :done } else { :incomplete }
}

fn refresh(folder: Path, local: Zone) -> Status {
  // It runs the review's own tool, and never says yes.
  claim before first_pass.collect(tool) {
    last storage.load(folder) returned saved and tool == saved.tool
  }

  claim before session.Session.answer(_, answer, _) { answer == :no }
  claim never uses programs except [first_pass.collect]

  // It only prints or reports success once the new review is saved, and otherwise saves none.
  claim before io.write_stdout(_) { storage.save returned _ }
  claim if succeeds {
    storage.save.calls.size == if result == :done { 1 } else { 0 }
  }

  _lock = storage.lock(folder)
  at_start = storage.load(folder)
  moves.refuse_if_moved(at_start)
  found = run_first_pass(at_start.tool) else return not_refreshed()
  if not found.is_complete { return not_refreshed() }

  // It's read again, since what a killed pass has replaced goes by how its files are now.
  earlier = storage.load(folder)
  moves.refuse_if_moved(earlier)
  storage.recover(folder, earlier)
  review = refreshing.merge(earlier, found)
  storage.save(folder, review)

  changes = visible_changes(review)
  warning = listing.new_answers(earlier, review, changes)
  if not warning.is_empty() { io.print_error(warning.trim_end()) }
  io.write_stdout(
    listing.added_and_dropped(earlier, review, changes) + listing.summary(review, changes, local)
  )
  :done
}

fn not_refreshed() -> Status {
  io.print_error("seefirst: the review was left as it was")
  :incomplete
}

// Returns none if the pass was interrupted, or the tool failed before it asked anything.
fn run_first_pass(tool: Tool) -> Review? {
  ((review, ending), received) = interruptibly(() => first_pass.collect(tool))
  if received is some(signal) { Signals.exit_with_signal(signal) }
  report_ending(ending)

  // Many tools exit with an error when they're declined, so that alone isn't a failure.
  has_questions = not review.pictures.is_empty() or not review.unclear.is_empty()
  if ending == :interrupted or (not has_questions and ending != :exited(0)) { return none }
  review
}

fn apply(folder: Path, keeps_copies: Bool) -> Status {
  // The pass goes by the review that `list` shows.
  claim before second_pass.apply(used, _) {
    last storage.load(folder) returned saved and identical(used, saved)
  }

  // A picture that was asked about again may have had its yes rejected, so that's never a success.
  claim if succeeds and result == :done {
    last storage.load(folder) returned saved
      and last second_pass.apply returned (answers, _)
      and every path, _ in saved.pictures { not second_pass.is_asked_again(path, answers) }
  }

  // The lock is held throughout, so that a change of mind is refused and not silently ignored.
  _lock = storage.lock(folder)
  review = storage.load(folder)
  is_recovered = try_to_note(() => storage.recover(folder, review))
  var keeper = Keeper(folder, keeps_copies)
  ((replies, ending), received) = interruptibly(() => second_pass.apply(review, edit keeper))
  report_ending(ending)

  // Reading what the tool wrote may take longer than a program has once it's ending by a signal.
  notes = keeper.closing_notes(second_pass.paths_with_yes(replies))
  is_noted = try_to_note(() => storage.add_notes(folder, notes)) and is_recovered
  if received is some(signal) { Signals.exit_with_signal(signal) }

  outcome = Outcome(review, replies, ending, notes)
  io.write_stdout(outcome.report())
  if outcome.is_as_planned() and is_noted { :done } else { :incomplete }
}

fn undo(folder: Path, files: [cli.File], is_all: Bool) -> Status {
  if is_all != files.is_empty() { fail error.other("undo takes either some files or --all") }

  _lock = storage.lock(folder)
  review = storage.load(folder)
  paths = if is_all {
    review.paths_with_originals()
  } else {
    files.map(file => operands.to_undo(review, file))
  }

  storage.recover(folder, review)
  tally = undoing.undo(folder, review, Set.of(paths))
  io.write_stdout(tally.report())
  if tally.misses.is_empty() { :done } else { :incomplete }
}

fn discard(folder: Path) -> Status {
  _lock = storage.lock(folder)
  review = storage.load(folder)
  paths = review.paths_with_originals()

  // The copies go first, since the disk may be too full for a note.
  copies.remove_all(folder)
  storage.recover(folder, review)
  storage.add_notes(folder, paths.map(path => {
    Note { path, event: :replaced(Replacement { verdict: review.replaced[path].verdict }) }
  }))

  sizes = paths.map(path => review.pictures[path].fingerprint.stamp.size)
  io.write_stdout("Discarded {phrases.originals(sizes)}.\n")
  :done
}

// Returns false, having said why, if the notes can't be saved. A full disk doesn't stop a pass.
fn try_to_note(save: fn() fails io.Error) -> Bool {
  save() catch e {
    io.print_error("seefirst: can't note what was replaced: {e.unquoted()}")
    return false
  }

  true
}

// Lets a pass stop its tool at Ctrl-C. Also returns the signal, which should then end this program.
fn interruptibly<R, E>(pass: fn() -> R fails E) -> (R, unix.SignalKind?) {
  sockets.until_signal([:int, :term, :hup], launcher.stop_grace * 2, pass)
}

fn report_ending(ending: Ending) {
  message: Text = match ending {
    :exited(0) => return
    :exited(code) => "the tool exited with code {code}"
    :killed(signal) => "the tool was killed by signal {signal}"
    :stuck(prompt) => "stopped the tool, which was waiting at \"{prompt}\". If that's an overwrite question, describe it with --question. If it's the answer that was just typed, add --enter"
    :crowded => "stopped the tool, which was asking several questions at once"
    :rejected => "stopped the tool, which kept asking the same question. See --yes and --no"
    :interrupted => "interrupted"
  }

  io.print_error(listing.line("seefirst: {message}").trim_end())
}

// Says which files can already be seen to have changed. Their contents are compared only in the
// second pass, since reading them all takes a while.
fn visible_changes(review: Review) -> Map<Text, Text> {
  // A verdict is only set aside for a file that can't be looked at, or whose stamp has changed.
  claim every path, _ in result {
    review.pictures.get(path) is some(picture)
      and (disk.stamp(path) failed _ or any disk.stamp(looked_at) returned now {
        looked_at == path and now != picture.fingerprint.stamp
      })
  }

  var found = Map<Text, Text>()
  for path, picture in review.pictures {
    stamp = disk.stamp(path) catch doubt {
      found[path] = phrases.for_doubt(doubt)
      continue
    }

    if stamp != picture.fingerprint.stamp { found[path] = phrases.changed }
  }

  found
}
