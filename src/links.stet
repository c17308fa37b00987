// Finds where a path's links lead, even to a file or a folder that isn't made yet.
import file_details
import io
import system

// Whether a save to this path would put the file in the folder, by way of any links.
pub fn leads_into(link: Path, folder: Path) -> Bool {
  saved_at = file_details.resolve_link(link) catch e {
    // It won't follow a link into a missing folder, as a new output folder is.
    if e.reason is :denied and io.is_within(first_target(link), folder) { return true }
    fail e
  }

  // The file's own folder has to exist by now. One that's made later could be the output folder.
  if not io.exists(saved_at) and FileInfo.open_parent(saved_at, :read) is :failed(reason) {
    fail io.error(link, reason)
  }

  io.is_within(saved_at, folder)
}

// Returns the path that a link names. The limits don't let any further link be read.
fn first_target(link: Path) -> Path {
  target = system.decode_file_name(file_details.link_target(link))
  name = link.display()
  (above, last) = name.cut_last('/')
  system.any_path(if target.starts_with("/") or last is none { target } else { "{above}/{target}" })
}
