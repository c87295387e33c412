// The output folder: what its three files are named, and what may be in their way.
import file_details
import io
import system

pub const weights_name = "weights.bin"
pub const preview_name = "preview.png"
pub const report_name = "report.txt"

// Fails if `out` no longer leads to the folder that was opened by that name.
pub fn check_in_place(folder: io.Folder, out: Path) {
  if io.stat(out) is some(named) and folder.stat() is some(opened) and named.is_same_file(opened) {
    return
  }

  fail io.error(out, :changed)
}

// The report goes first, so that it's never there without the other two files.
pub fn remove_report_and_preview(folder: io.Folder) {
  folder.remove(report_name)
  folder.remove(preview_name)
}

// Readies the folder for a run's drafts, and returns the name in it to save the weights under.
//
// The old report and preview normally stay until the new files are painted. These are the two cases
// in which they can't.
pub fn make_way(folder: io.Folder, out: Path) -> Text {
  // The weights' link may lead through another, which won't be there once the run is over.
  is_linked = is_link(folder, weights_name)
  if is_linked and (is_link(folder, preview_name) or is_link(folder, report_name)) {
    remove_report_and_preview(folder)
  }

  weights_target: Text = if is_linked { follow_weights_link(folder, out) } else { weights_name }

  // A draft can't take the place of a folder, even an empty one. This comes second so that a link
  // that's refused above costs the folder nothing more.
  if folder.stat(preview_name)?.kind == :folder { remove_report_and_preview(folder) }
  weights_target
}

fn is_link(folder: io.Folder, name: Str) -> Bool { folder.stat(name)?.kind == :link }

// A draft doesn't follow a link, as `io.save` does, so it has to be given the link's target.
fn follow_weights_link(folder: io.Folder, out: Path) -> Text {
  target = weights_link_target(out)
  check_in_place(folder, out)  // Otherwise that may have been another folder's link.
  if target == preview_name or target == report_name { fail folder.error(weights_name, :link) }
  target
}

// Returns it as a name below `out`. For a link that leads outside, it returns the link's own name,
// which the draft then refuses.
fn weights_link_target(out: Path) -> Text {
  // It's spelled out because a name that's put into a path counts as data, whose links are limited.
  path: Path = "{out}/weights.bin"
  :other(target) = Disk.save_target(path) else return weights_name
  resolved = io.real_path(path) catch io.Error { reason: :missing, .. } { target }

  // A missing file's path may start at the working folder, which this program can't look at.
  if not resolved.starts_with("/") { return follow_relative_links(out, weights_name) }
  resolved.strip_prefix("{io.real_path(out)}/") else weights_name
}

fn follow_relative_links(out: Path, name: Str) -> Text {
  folder = io.Folder.open_to_read(out)
  if not is_link(folder, name) { return name }
  parent = name[..(name.find_last('/') else -1) + 1]
  target = system.decode_file_name(file_details.link_target_in(folder, name))
  follow_relative_links(out, file_details.resolve_inside_text(out, "{parent}{target}", :keep_link))
}
