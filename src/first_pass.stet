// Runs the tool, declines everything, and makes a review of what it asked.
import net
import tasks
import ./disk { Listings, Location }
import ./names { Doubt, Question }
import ./pictures { Picture }
import ./reviews { Review }
import ./routes
import ./series
import ./session { Ending, Session }
import ./tools { Tool }

// Whether a question led to this path, and the picture has its name, its fingerprint and no choice.
spec fn is_as_found(picture: Picture, path: Text, tool: Tool) -> Bool {
  (any disk.locate returned found { found.path == path })
    and (any disk.fingerprint(hashed) returned found {
      hashed == path and found == picture.fingerprint
    })
    and picture.name == names.relative(path, tool.base_folder())
    and picture.choice is none
}

pub fn collect(tool: Tool) -> (Review, Ending) {
  claim before Session.answer(_, answer, _) { answer == :no }
  claim before Session.answer(running, _, _) { running.tool == tool }
  claim before Session.next(running) { running.tool == tool }
  claim never uses Net.write except [Session.answer]

  // The review holds only files that the tool asked about, each with its own fingerprint.
  claim before disk.locate(question, _) { Session.next returned :asked(question) }
  claim if succeeds {
    every path, picture in result.0.pictures { is_as_found(picture, path, tool) }
  }

  // Nothing is decided for her.
  claim if succeeds { result.0.rules.is_empty() and result.0.tool == tool }

  var working_routes = Map<Text, Text>()
  (questions, ending) = decline_everything(tool, edit working_routes)
  var review = Review { tool, is_complete: ending is :exited(_) }

  // The files are looked at only now, since one that the tool has made can make a name ambiguous.
  for (question, location) in locate_all(questions, edit review.unclear) {
    invariant every known, picture in review.pictures { is_as_found(picture, known, tool) }

    if not tasks.yield_now() { break }
    path = location.path
    fingerprint = disk.fingerprint(path) catch doubt {
      review.unclear[question] = doubt
      continue
    }

    review.pictures[path] = Picture {
      name: names.relative(path, tool.base_folder()),
      fingerprint,
      folder_route: routes.to_folder_of(location, question, working_routes),
    }
  }

  number_pictures(edit review.pictures)
  (review, if tasks.is_canceled() { :interrupted } else { ending })
}

// `working_routes` gets the route to each of the tool's working folders, by its real path.
fn decline_everything(
  tool: Tool,
  edit working_routes: Map<Text, Text>,
) -> (List<Question>, Ending) {
  claim if succeeds {
    every question in result.0 { Session.next returned :asked(question) }
  }

  var running = Session.start(tool), questions = List<Question>()
  loop {
    match running.next() {
      :asked(question) => {
        if not working_routes.has(question.folder) {
          working_routes[question.folder] =
            routes.to_working_folder(running.asker, question.folder, tool.folder)
        }

        if running.answer(:no, "first pass") { questions.push(question) }
      }
      :ended(ending) => return (questions, ending)
    }
  }
}

// Returns each question that has a file all to itself, and where that is. The rest are unclear.
fn locate_all(
  questions: [Question],
  edit unclear: Map<Question, Doubt>,
) -> List<(Question, Location)> {
  claim every (_, found) in result { disk.locate returned found }

  var listings = Listings(), by_file = Map<(Int, Int), List<(Question, Location)>>()
  for question in questions {
    invariant every _, asked in by_file {
      every (_, found) in asked { disk.locate returned found }
    }

    {
      found = disk.locate(question, edit listings)
      by_file.get_or_insert(disk.identity(found.path), []).push((question, found))
    } catch doubt {
      unclear[question] = doubt
    }
  }

  var located = List<(Question, Location)>()
  for _, asked in by_file {
    invariant every (_, found) in located { disk.locate returned found }

    if asked is [only] {
      located.push(only)
    } else {
      for (question, _) in asked { unclear[question] = :repeated }
    }
  }

  located
}

fn number_pictures(edit by_path: Map<Text, Picture>) {
  claim every path, picture in by_path {
    (old by_path).get(path) is some(was)
      and picture == Picture { ..was, numbering: picture.numbering }
  }

  numberings = series.numberings(by_path.map((_, picture) => copy picture.name))
  for at, path in by_path.keys() { by_path[path].numbering = numberings[at] }
}
