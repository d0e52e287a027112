import system { FakeDisk }

with Fs, Disk, FileInfo, FileControl = FakeDisk.new()

// The folder "work" has a manual and some links, and a file lies beside it. The other manuals that
// are named can't be read.
fn furnished() -> Workspace {
  io.make_folders("work/sub")
  io.save("work/m.md", "manual")
  io.save("beside", "outside")
  file_details.make_symlink("sub", "work/down")
  file_details.make_symlink("..", "work/up")
  file_details.make_symlink("..", "work/sub/up")
  file_details.make_symlink("sub/new", "work/dangling")
  file_details.make_symlink("../new", "work/escape")
  file_details.make_symlink("m.md", "work/alias")
  file_details.make_symlink("circle", "work/circle")
  file_details.make_hard_link("beside", "work/hard")
  Workspace.open("work", ["work/circle", "beside/m.md", "work/m.md", "work/gone.md"])
}

test "a file is written where its path leads, in new folders if need be" {
  (path, place) = each(
    ("a/b/c", "a/b/c"),
    ("./a//b", "a/b"),
    ("down/a/b", "sub/a/b"),
    ("down/up/a", "a"),
    ("up/work/a", "a"),
    ("dangling", "sub/new"),
    ("sub/m.md", "sub/m.md"),
    ("hard", "hard"),
  )

  furnished().write(path, "text")
  expect io.Folder.open_to_read("work").read_text(place) == "text"
}

test "a folder, a manual or a place outside is refused" {
  path =
    each(".", "sub", "a/", "a/.", "hard/a", "circle", "up/a", "escape", "m.md", "alias", "gone.md")
  expect furnished().write(path, "text") fails io.Error { .. }
}

type Name = work | sub | down | up | dangling | escape | alias | circle | hard | beside | new
type Names = List<Name> where it.size <= 4

test "no writes change the manual, or anything outside the folder" (paths: List<Names>) {
  workspace = furnished()
  outside = io.list_names(".")
  for names in paths {
    workspace.write(names.map(name => name.name).join("/"), "text") catch _ {}
  }

  expect io.read_text("work/m.md") == "manual" and io.read_text("beside") == "outside"
  expect io.list_names(".") == outside
}
