// Tells when two paths are spellings of one place.
part of main

// One name in one folder. A link, soft or hard, is another place than the file that it leads to. A
// soft link has no real path of its own, so it goes by its identity.
type Place = real_path(Text) | link(device: Int, inode: Int)

// Returns what's at a path, without following a link.
fn stat_of(path: Path) -> io.Stat { io.stat_no_follow(path) else fail io.error(path, :missing) }

// `found` is what's at the path.
fn place_of(path: Path, found: io.Stat) -> Place {
  if found.kind == :link {
    :link(found.device, found.inode)
  } else {
    :real_path(io.real_path(path))
  }
}

fn is_same_place(first: Path, second: Path) -> Bool {
  here = io.stat_no_follow(first) else return false
  there = io.stat_no_follow(second) else return false
  place_of(first, here) == place_of(second, there)
}
