import io
import system { FakeDisk }

with Fs, Disk, FileInfo, FileControl = FakeDisk.new()

// A star marks a step that is the last.
fn steps(path: Str, follows_last_link: Bool = true) -> Text {
  var seen = List<Text>()
  walk(path, follows_last_link, step => {
    seen.push("{step.folder}:{step.name}{if step.is_last { "*" } else { "" }}")
  })

  seen.join(" ")
}

test "a walk ends in the nearest ancestor that exists" {
  expect steps("a/b/c") == ".:a"
  io.make_folders("a")
  expect steps("a/b/c") == ".:a ./a:b"
  io.save("a/b", "a file in the way")
  expect steps("a/b/c") == ".:a ./a:b"
  io.remove("a/b")
  io.make_folders("a/b")
  expect steps("./a//b/./c/") == ".:a ./a:b ./a/b:c*"
  expect steps("/") == ""
}

test "a link and its target are both on the way, and .. leads out of the target" {
  io.make_folders("/srv/releases/1")
  file_details.make_symlink("releases/1", "/srv/current")
  file_details.make_symlink("/srv/current", "app")
  expect steps("app/../x")
    == ".:app /:srv /srv:current /srv:releases /srv/releases:1 /srv/releases/1:.. /srv/releases/1/..:x*"
}

test "a link at the end is followed only if that's asked for" {
  file_details.make_symlink("target", "link")
  expect steps("link") == ".:link* .:target*"
  expect steps("link", follows_last_link: false) == ".:link*"
}

test "a loop of links ends" {
  file_details.make_symlink("self", "self")
  expect steps("self").words().count() == 41
}

test "a name that appears as its folder is visited is seen" {
  var last = ""
  walk("a/b", true, step => {
    if step.name == "a" {
      io.make_folders("a") catch e { panic("no folder: {e}") }
    }

    last = step.name
  })

  expect last == "b"
}
