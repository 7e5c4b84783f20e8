// Notices that a reviewed picture's folder has been moved behind a link, or a link to it pointed
// elsewhere. A refresh would take the pictures there for new ones, without her choices.
import error
import ./disk
import ./names
import ./reviews { Review }

// A route that now leads nowhere doesn't count.
pub fn refuse_if_moved(review: Review) {
  for (route, folder) in recorded_routes(review) {
    if disk.folder_at(route) is some(now) and now != folder {
      fail error.other(
        "{route} now leads to another folder, {now}, and your decisions can't follow it. Put it back, or review the pictures again with `seefirst collect --start-over`"
      )
    }
  }
}

// Returns each route, with the real folder that it led to.
fn recorded_routes(review: Review) -> Set<(Text, Text)> {
  var all = Set<(Text, Text)>()
  for entry in review.pictures.entry_list() + review.dropped.entry_list() {
    folder = names.parent(entry.key)
    all.add((folder, folder))
    if entry.value.folder_route is some(route) { all.add((route, folder)) }
  }

  if not all.is_empty() and review.tool.output_route is some(route) {
    all.add((route, review.tool.base_folder()))
  }

  all
}
