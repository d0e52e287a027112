// Writes files in the folder that a session started in. An `io.Folder` follows no link and has no
// way out, so a slip in finding where a link leads can't take a write outside.
import file_details
import io
import system

// Linux gives up on a path after this many.
const max_links = 40

// The folder is held open, so it's the same one even if a command puts a link in its place.
pub type Workspace { folder: io.Folder, path: Path, real_names: List<Text>, manuals: List<Path> }

pub fn Workspace.open(path: Path, manuals: [Path]) -> Workspace {
  real_names = names_in(io.real_path(path))
  Workspace { folder: io.Folder.open_to_edit(path), path, real_names, manuals }
}

pub fn Workspace.write(self, path: Str, bytes: [u8]) {
  // It only writes below the folder that was opened.
  claim never uses files except [files.read, io.Folder.make_folders, io.Folder.save]
  claim before io.Folder.make_folders(folder, _, _, _) { folder.handle == @folder.handle }
  claim before io.Folder.save(folder, _, _, _, _) { folder.handle == @folder.handle }

  // What it replaces has just been found to be no manual.
  claim before io.Folder.save(_, saved, _, _, _) {
    last Workspace.is_manual(_, saved) returned false
  }

  if path.ends_with("/") or path.ends_with("/.") { fail @folder.error(path, :is_folder) }

  target = @without_links(path)
  if @is_manual(target) { fail @folder.error(path, :denied) }

  if target.cut_last('/') is (parent, some(_)) { @folder.make_folders(parent, durable: false) }

  // A save makes a new file, so it doesn't write through a hard link either.
  @folder.save(target, bytes, durable: false)
}

// Returns the path below the folder that `path` leads to, which needn't exist yet.
fn Workspace.without_links(self, path: Str) -> Text {
  var reached = copy @real_names, ahead = names_in(path).reversed(), links = 0
  while ahead.pop() is some(name) {
    if name == ".." {
      _ = reached.pop()
      continue
    }

    reached.push(name)
    inside = @relative(reached) else continue
    if @folder.stat(inside)?.kind is not some(:link) { continue }

    links += 1
    if links > max_links { fail @folder.error(path, :link) }

    target = system.decode_file_name(file_details.link_target_in(@folder, inside))
    reached.truncate(if target.starts_with("/") { 0 } else { reached.size - 1 })
    ahead.append(names_in(target).reversed())
  }

  @relative(reached) else fail @folder.error(path, :link)
}

// Takes the names of an absolute path. Returns none if that's outside the folder.
fn Workspace.relative(self, names: [Text]) -> Text? {
  if names.first_items(@real_names.size) != @real_names { return none }
  names[@real_names.size..].join("/")
}

// The manuals are looked up each time, since an update makes one a new file.
fn Workspace.is_manual(self, target: Str) -> Bool {
  claim if succeeds and not result {
    every manual in @manuals { is_same(manual, _, _) returned false }
  }

  path = @path.inside(target) else fail @folder.error(target, :invalid)
  existing = @folder.stat(target)
  for manual in @manuals {
    if is_same(manual, path, existing) { return true }
  }

  false
}

// A manual that's missing still has its name, unless that goes through a file or a circle of links.
fn is_same(manual: Path, path: Path, existing: io.Stat?) -> Bool {
  match io.stat(manual) {
    some(found) => existing is some(file) and file.is_same_file(found)
    none => io.is_within(path, manual)
  } catch io.Error { reason: :not_folder | :invalid, .. } {
    false
  }
}

fn names_in(path: Str) -> List<Text> {
  path.split('/').filter(name => name != "" and name != ".").map(name => copy name)
}
