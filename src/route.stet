// Walks a path a name at a time, as the kernel does, to find every name that decides where it
// leads.
import file_details
import system

// Linux gives up on a path after this many links.
const max_links = 40

// The lookup of `name` in `folder`, whose path has no link in it. If `is_last`, that name being
// there is all that the path needs, unless it's a link.
pub data Step { folder: Text, name: Text, is_last: Bool }

pub fn Step.path(self) -> Text {
  if @folder == "/" { "/{@name}" } else { "{@folder}/{@name}" }
}

// Stops at the first name that's missing or can't be examined, so the last step is in the nearest
// ancestor that exists. Each step is visited *before* its name is looked up. So if `visit` starts a
// watch, any change that the lookup was too early to see is reported.
pub fn walk(path: Str, follows_last_link: Bool, visit: fn(Step)) {
  var folder = if path.starts_with("/") { "/" } else { "." }
  var names = names_last_first(path), links = 0
  while names.pop() is some(name) {
    if name == "." { continue }
    step = Step { folder, name, is_last: names.all(later => later == ".") }
    visit(step)
    if names.is_empty() and not follows_last_link { return }

    here = step.path()

    // The probe meets the same failure, and reports it.
    match look_up(system.any_path(here)) catch _ { return } {
      :folder => folder = here
      :link(target) => {
        links += 1
        if links > max_links { return }
        if target.starts_with("/") { folder = "/" }
        names.append(names_last_first(target))
      }
      :dead_end => return
    }
  }
}

type Entry = folder | link(Text) | dead_end

fn look_up(path: Path) -> Entry {
  kind = file_details.metadata(path, follow: false)?.kind
  if kind == :folder { return :folder }
  if kind == :link {
    return :link(system.decode_file_name(file_details.link_target(path)))
  }

  :dead_end
}

fn names_last_first(path: Str) -> List<Text> {
  path.split('/').map(name => copy name).filter(name => not name.is_empty()).reversed()
}

// A name in a folder, however the path to that is spelled.
pub data Place { device: Int, folder_inode: Int, name: Text }

// The place that `path` names and, if that's a link, each place that it leads on to.
pub fn places_of(path: Str) -> List<Place> {
  var steps = List<Step>()
  walk(path, follows_last_link: true, visit: step => if step.is_last { steps.push(step) })
  var places = List<Place>()
  for step in steps {
    folder = file_details.metadata(system.any_path(step.folder), follow: true) else continue
    places.push(Place { device: folder.device, folder_inode: folder.inode, name: step.name })
  }

  places
}
