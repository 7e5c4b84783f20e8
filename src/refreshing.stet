// Brings a review up to date with what another first pass has found.
import ./decisions { Rule }
import ./pictures { Picture }
import ./reviews { Review }
import ./series

// Whether the tool still asks about the picture, or it has a choice or a kept original.
spec fn belongs(path: Text, earlier: Review, found: Review) -> Bool {
  found.pictures.has(path)
    or (earlier.pictures.get(path) is some(was)
      and (was.choice is not none or earlier.has_original(path)))
}

// The same picture, with whether this pass found it, and by which path.
spec fn as_last_seen(was: Picture, path: Text, found: Review) -> Picture {
  match found.pictures.get(path) {
    some(seen) => Picture { ..was, is_found: true, folder_route: seen.folder_route }
    none => Picture { ..was, is_found: false }
  }
}

pub fn merge(earlier: Review, found: Review) -> Review {
  // No rule, choice or kept original is lost.
  claim result.rules == earlier.rules
  claim every path, was in earlier.pictures {
    result.pictures.get(path)?.choice == was.choice
      and result.has_original(path) == earlier.has_original(path)
  }

  // A picture that stays or returns is as she reviewed it, and is replaced just if it was. A new
  // one is as it was found.
  claim every path, now in result.pictures {
    (earlier.once_listed(path) else found.pictures.get(path)) is some(was)
      and now == Picture { ..as_last_seen(was, path, found), numbering: now.numbering }
  }

  claim identical(result.replaced, earlier.replaced)

  // One that isn't on the list is remembered as it was.
  claim every path: Text {
    result.pictures.has(path) or result.dropped.get(path) == earlier.once_listed(path)
  }

  // A rule that protected a picture still does.
  claim every path, now in result.pictures {
    every rule in earlier.rules {
      if rule.answer == :no and earlier.once_listed(path) is some(was) and rule.covers(was) {
        rule.covers(now)
      }
    }
  }

  claim every path: Text { result.pictures.has(path) == belongs(path, earlier, found) }
  claim identical(result.unclear, found.unclear) and result.tool == found.tool

  listed = renumbered(pictures_to_list(earlier, found), earlier)
  var dropped = copy earlier.dropped
  for path, picture in earlier.pictures {
    invariant every known: Text {
      dropped.get(known)
        == if _rest.has(known) { earlier.dropped.get(known) } else { earlier.once_listed(known) }
    }

    dropped[path] = picture
  }

  dropped.retain((path, _) => not listed.has(path))
  Review { ..found, pictures: listed, rules: earlier.rules, replaced: earlier.replaced, dropped }
}

// Whatever one refresh finds, the next doesn't take a changed or replaced picture for a new one.
pub proof fn dropping_forgets_nothing(earlier: Review, first: Review, second: Review) {
  claim if merge(earlier, first) returns between and merge(between, second) returns later {
    every path, now in later.pictures {
      if earlier.pictures.get(path) is some(was) {
        now.fingerprint == was.fingerprint
          and later.replaced.get(path) == earlier.replaced.get(path)
      }
    }
  }
}

spec fn are_as_reviewed(listed: Map<Text, Picture>, earlier: Review, found: Review) -> Bool {
  every path, picture in listed {
    (earlier.once_listed(path) else found.pictures.get(path)) is some(was)
      and picture == as_last_seen(was, path, found)
  }
}

// A picture that stays or returns keeps its fingerprint, so that a change to its file gets a no.
fn pictures_to_list(earlier: Review, found: Review) -> Map<Text, Picture> {
  claim every path: Text { result.has(path) == belongs(path, earlier, found) }
  claim are_as_reviewed(result, earlier, found)

  var listed = Map<Text, Picture>()
  for path, picture in found.pictures {
    invariant are_as_reviewed(listed, earlier, found)
    invariant every known: Text {
      listed.has(known) == (found.pictures.has(known) and not _rest.has(known))
    }

    was = earlier.pictures.get(path) else earlier.dropped.get(path) else picture
    listed[path] = Picture { ..was, is_found: true, folder_route: picture.folder_route }
  }

  for path, picture in earlier.pictures {
    invariant are_as_reviewed(listed, earlier, found)
    invariant every known: Text {
      listed.has(known)
        == (found.pictures.has(known) or (belongs(known, earlier, found) and not _rest.has(known)))
    }

    if not found.pictures.has(path) and (picture.choice is not none or earlier.has_original(path)) {
      listed[path] = Picture { ..picture, is_found: false }
    }
  }

  listed
}

// Other names can make another run of a picture's digits its number. That mustn't take it out of a
// rule that protected it.
fn renumbered(listed: Map<Text, Picture>, earlier: Review) -> Map<Text, Picture> {
  claim every path: Text { result.has(path) == listed.has(path) }
  claim every path, now in result {
    listed.get(path) is some(was)
      and now == Picture { ..was, numbering: now.numbering }
      and (not earlier.has_listed(path) or now == was or stays_protected(was, now, earlier.rules))
  }

  numberings = series.numberings(listed.map((_, picture) => copy picture.name))
  var by_path = copy listed
  for at, path in listed.keys() {
    was = listed[path]
    now = Picture { ..was, numbering: numberings[at] }
    if not earlier.has_listed(path) or stays_protected(was, now, earlier.rules) {
      by_path[path] = now
    }
  }

  by_path
}

fn stays_protected(was: Picture, now: Picture, rules: [Rule]) -> Bool {
  rules.all(rule => rule.answer == :yes or not rule.covers(was) or rule.covers(now))
}
