// A route is the path that the tool takes to a folder, with its links left in. The first pass
// records them, so that a refresh can notice one that has come to lead elsewhere.
import ./disk { Location }
import ./names { Question }
import ./processes

// Returns the route by which the asking process came to work in `folder`, or else `folder` itself.
// `start` is the folder where the tool starts.
pub fn to_working_folder(asker: Int?, folder: Text, start: Text) -> Text {
  process = asker else return folder
  if processes.working_folder(process) != folder { return folder }
  if processes.starting_folder(process) is some(route)
      and (disk.folder_at(route) catch _ { none }) == folder {
    return route
  }

  // It went there by itself, perhaps through a link.
  disk.path_through_link(start, folder) else folder
}

// Returns the route to the folder of the file that a question led to, or none if that's its real
// path. `working_routes` has the route to each of the tool's working folders, by its real path.
pub fn to_folder_of(file: Location, question: Question, working_routes: Map<Text, Text>) -> Text? {
  var path = copy file.as_asked
  if not question.name.starts_with("/") and working_routes.get(question.folder) is some(route) {
    path = names.join(route, names.relative(path, question.folder))
  }

  if path == file.path { none } else { names.parent(path) }
}
