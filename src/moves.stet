// Notices that a reviewed picture's folder has been moved behind a link, or a link to it pointed
// elsewhere. A refresh would take the pictures there for new ones, without her choices.
import error
import ./disk
import ./names
import ./reviews { Review }

// A path that the tool takes, and the real folder that it led to.
data Route { path: Text, folder: Text }

// A path that now leads nowhere doesn't count.
pub fn refuse_if_moved(review: Review) {
  for route in routes(review) {
    if disk.real_folder(route.path) is some(now) and now != route.folder {
      fail error.other(
        "{route.path} now leads to another folder, {now}, and your decisions can't follow it. Put it back, or review the pictures again with `seefirst collect --start-over`"
      )
    }
  }
}

fn routes(review: Review) -> Set<Route> {
  var all = Set<Route>()
  for entry in review.pictures.entry_list() + review.dropped.entry_list() {
    folder = names.parent(entry.key)
    all.add(Route { path: folder, folder })
    if entry.value.tools_folder is some(path) { all.add(Route { path, folder }) }
  }

  if not all.is_empty() and review.tool.output_alias is some(path) {
    all.add(Route { path, folder: review.tool.base_folder() })
  }

  all
}
