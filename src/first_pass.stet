// Runs the tool, declines everything, and makes a review of what it asked.
import net
import tasks
import ./disk { Listings }
import ./names { Doubt, Question }
import ./pictures { Picture }
import ./reviews { Review }
import ./series
import ./session { Ending, Session }
import ./tools { Tool }

// Whether a question led to this path, and the picture has its name, its fingerprint and no choice.
spec fn is_as_found(picture: Picture, path: Text, tool: Tool) -> Bool {
  disk.locate returned path
    and (any disk.fingerprint(hashed) returned found {
      hashed == path and found == picture.fingerprint
    })
    and picture.name == names.relative(path, tool.base_folder())
    and picture.choice is none
}

pub fn collect(tool: Tool) -> (Review, Ending) {
  claim before Session.answer(_, answer, _) { answer == :no }
  claim before Session.answer(running, _, _) { running.tool == tool }
  claim before Session.next(running) { running.tool == tool }
  claim never uses Net.write except [Session.answer]

  // The review holds only files that the tool asked about, each with its own fingerprint.
  claim before disk.locate(question, _) { Session.next returned :asked(question) }
  claim if succeeds {
    every path, picture in result.0.pictures { is_as_found(picture, path, tool) }
  }

  // Nothing is decided for her.
  claim if succeeds { result.0.rules.is_empty() and result.0.tool == tool }

  (questions, ending) = decline_everything(tool)
  var review = Review { tool, is_complete: ending is :exited(_) }

  // The files are looked at only now, since one that the tool has made can make a name ambiguous.
  for (question, path) in locate_all(questions, edit review.unclear) {
    invariant every known, picture in review.pictures { is_as_found(picture, known, tool) }

    if not tasks.yield_now() { break }
    fingerprint = disk.fingerprint(path) catch doubt {
      review.unclear[question] = doubt
      continue
    }

    review.pictures[path] = Picture { name: names.relative(path, tool.base_folder()), fingerprint }
  }

  number_pictures(edit review.pictures)
  (review, if tasks.is_canceled() { :interrupted } else { ending })
}

fn decline_everything(tool: Tool) -> (List<Question>, Ending) {
  claim if succeeds {
    every question in result.0 { Session.next returned :asked(question) }
  }

  var running = Session.start(tool), questions = List<Question>()
  loop {
    match running.next() {
      :asked(question) => if running.answer(:no, "first pass") { questions.push(question) }
      :ended(ending) => return (questions, ending)
    }
  }
}

// Returns each question that has a file all to itself, with that file's path. The rest are unclear.
fn locate_all(questions: [Question], edit unclear: Map<Question, Doubt>) -> List<(Question, Text)> {
  claim every (_, path) in result { disk.locate returned path }

  var listings = Listings(), by_file = Map<(Int, Int), List<(Question, Text)>>()
  for question in questions {
    invariant every _, asked in by_file {
      every (_, path) in asked { disk.locate returned path }
    }

    {
      path = disk.locate(question, edit listings)
      by_file.get_or_insert(disk.identity(path), []).push((question, path))
    } catch doubt {
      unclear[question] = doubt
    }
  }

  var located = List<(Question, Text)>()
  for _, asked in by_file {
    invariant every (_, path) in located { disk.locate returned path }

    if asked is [only] {
      located.push(only)
    } else {
      for (question, _) in asked { unclear[question] = :repeated }
    }
  }

  located
}

fn number_pictures(edit by_path: Map<Text, Picture>) {
  claim every path, picture in by_path {
    (old by_path).get(path) is some(was)
      and picture == Picture { ..was, numbering: picture.numbering }
  }

  numberings = series.numberings(by_path.map((_, picture) => copy picture.name))
  for at, path in by_path.keys() { by_path[path].numbering = numberings[at] }
}
