// Which picture the owner means by a name on her command line. She may give the name that the list
// shows, or a path from her own folder. That path may go through linked folders, but a link to a
// picture is refused, since she hasn't named the picture itself.
must only panic explicitly

import cli
import error
import io
import ./disk
import ./names
import ./reviews { Review }

// What a name leads to, as a path from her own folder. The paths are real ones.
type Target = itself(Text) | link_to(Text) | missing

// Returns the picture's path.
pub fn to_decide(review: Review, file: cli.File) -> Text {
  path_named(review, file.text(), target_of(file))
}

// The same, except that a picture's own place counts whatever is there now, since the tool may have
// removed the picture or left a link.
pub fn to_undo(review: Review, file: cli.File) -> Text {
  target: Target = if place_of(file) is some(place) and review.pictures.has(place) {
    :itself(place)
  } else {
    target_of(file)
  }

  path_named(review, file.text(), target)
}

fn path_named(review: Review, name: Str, target: Target) -> Text {
  // It's the only picture that the name can mean.
  spec listed = names.join(review.tool.base_folder(), name)
  claim if succeeds {
    review.pictures.has(result) and (result == listed or target == :itself(result))
  }

  claim if succeeds and review.pictures.has(listed) { result == listed }
  claim if succeeds and target is :itself(path) and review.pictures.has(path) { result == path }
  claim if succeeds and target is :link_to(path) and review.pictures.has(path) { result == path }

  as_listed = names.join(review.tool.base_folder(), name)
  var paths: List<Text> = [as_listed]
  match target {
    :itself(path) => _ = paths.push_unique(path)
    :link_to(path) => if review.pictures.has(path) and path != as_listed {
      fail error.other("{name} isn't one of the files that can be decided: it's a link to {path}")
    }
    :missing => {}
  }

  match paths.filter(path => review.pictures.has(path)) {
    [] => fail error.other("{name} isn't one of the files that can be decided")
    [only] => only
    else => fail error.other("{name} could be {paths.join(" or ")}, so give its whole path")
  }
}

fn target_of(file: cli.File) -> Target {
  path = real_path(file.path()) else return :missing
  if place_of(file) == path { :itself(path) } else { :link_to(path) }
}

// Follows the links on the way to a file, but not the file itself if it's one.
fn place_of(file: cli.File) -> Text? {
  name = file.text()
  start = name.find_last('/').map(slash => slash + 1) else 0
  real_path(disk.to_path("{name[..start]}.")).map(parent => names.join(parent, name[start..]))
}

// Returns none if there's nothing there.
fn real_path(path: Path) -> Text? {
  io.real_path(path) catch io.Error { reason: :missing | :not_folder, .. } { return none }
}
