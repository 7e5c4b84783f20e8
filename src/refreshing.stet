// Brings a review up to date with what another first pass has found.
import ./decisions { Rule }
import ./pictures { Picture }
import ./reviews { Review }
import ./series

pub fn merge(earlier: Review, found: Review) -> Review {
  // A picture that stays keeps its fingerprint, so that a change to its file still gets a no.
  var listed = copy earlier.pictures, replaced = copy earlier.replaced
  listed.retain((path, picture) => {
    found.pictures.has(path) or picture.choice is not none or earlier.has_original(path)
  })

  replaced.retain((path, _) => listed.has(path))
  for path, picture in found.pictures {
    if not listed.has(path) { listed[path] = picture }
  }

  Review { ..found, pictures: renumbered(listed, earlier), rules: earlier.rules, replaced }
}

// Other names can make another run of a picture's digits its number. That mustn't take it out of a
// rule that protected it.
fn renumbered(listed: Map<Text, Picture>, earlier: Review) -> Map<Text, Picture> {
  numberings = series.numberings(listed.map((_, picture) => copy picture.name))
  var by_path = copy listed
  for at, path in listed.keys() {
    was = listed[path]
    now = Picture { ..was, numbering: numberings[at] }
    if not earlier.pictures.has(path) or stays_protected(was, now, earlier.rules) {
      by_path[path] = now
    }
  }

  by_path
}

fn stays_protected(was: Picture, now: Picture, rules: [Rule]) -> Bool {
  rules.all(rule => rule.answer == :yes or not rule.covers(was) or rule.covers(now))
}
