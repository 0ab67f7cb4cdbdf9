// Tells when two paths are spellings of one place.
part of main

// Returns the same text however a file's path is spelled. Anything else goes by its spelling, and
// what's wrong with it is reported when it's read.
fn place_of(path: Path) -> Text {
  {
    if io.stat_no_follow(path)?.kind == :file { return io.real_path(path) }
  } catch _ {}

  path.display()
}

// Whether two paths spell one name in one folder. A link, soft or hard, is another place.
fn is_same_place(first: Path, second: Path) -> Bool {
  here = io.stat_no_follow(first) else return false
  there = io.stat_no_follow(second) else return false
  if here.kind == :link or there.kind == :link { return here.is_same_file(there) }
  io.real_path(first) == io.real_path(second)
}
