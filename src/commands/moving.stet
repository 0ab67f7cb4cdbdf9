// Moves each scan into the folder that `--done` names, once its page is stored.
part of main

// What went wrong with a scan after a page was stored under its name.
type BadMove =
  | not_moved(io.Error)
  | unsettled(io.Error)
  | not_stored(place: Text, why: Text)  // it isn't known to be the scan that was read

BadMove is Shown {
  fn text(self) -> Text {
    match self {
      :not_moved(cause) => "stored but not moved: {cause}"
      :unsettled(cause) => "stored, but its move needs checking: {cause}"
      :not_stored(place, why) => "not stored, and now at \"{place}\": {why}"
    }
  }
}

fn store_and_move(
  scan: cli.File,
  forms: [Form],
  tolerance: Tolerance,
  out: Path,
  done: Path,
) -> Text {
  claim before io.rename_new { store(scan, out: out) returned _ }

  // The scan only goes to its own name in `done`, or back from there.
  claim before io.rename_new(source, target, _) {
    scan.path().name() is some(name)
      and (source == scan.path() and target == path_in(done, name)
        or source == path_in(done, name) and target == scan.path())
  }

  claim before file_details.copy_new(source, target, _) {
    scan.path().name() is some(name) and source == path_in(done, name) and target == scan.path()
  }

  // Once it's been moved, it only counts as done if it's read back from `done`, and is the picture
  // that was stored.
  claim if succeeds {
    any store(_, _, _, _) returned receipt {
      after io.rename_new(_, target, _) returned _ { read_picture(target) returned receipt.picture }
    }
  }

  from = scan.path()
  seen = io.stat_no_follow(from) else fail io.error(from, :missing)
  Receipt { picture, summary } = store(scan, forms, tolerance, out)
  name = from.name() else panic("only a folder has no name, and it isn't a picture")
  to = path_in(done, name)
  if seen.kind == :file {
    check_picture(from, picture) catch e {
      may_be_there = is_same_place(from, to) catch _ { true }
      fail if may_be_there { BadMove.not_stored(from.display(), "{e}") } else { :not_moved(e) }
    }
  }

  {
    if is_same_place(from, to) { return summary }
    move_unchanged(from, to, seen)
  } catch e {
    fail BadMove.not_moved(e)
  }

  // It can still have been replaced in the instant after the last look.
  check_picture(to, picture) catch e {
    if e.reason is :missing { fail BadMove.unsettled(e) }
    put_back(to, from)
    fail BadMove.not_moved(io.error(from, e.reason))
  }

  sync_move(from, to) catch e { fail BadMove.unsettled(e) }
  "{summary}, moved"
}

// Fails unless a file has this picture. Its size, time and inode can all be those of another file.
fn check_picture(path: Path, picture: Bitmap) {
  claim if succeeds { read_picture(path) returned picture }

  // A pipe might never end.
  now = io.stat_no_follow(path) else fail io.error(path, :missing)
  if now.kind != :file { fail io.error(path, :changed) }
  found = read_picture(path) catch pbm.Invalid(_) { fail io.error(path, :changed) }
  if found != picture { fail io.error(path, :changed) }
}

fn path_in(folder: Path, name: system.FileName) -> Path { "{folder}/{name}" }

// Moves a scan if it's still as it was `seen` before it was read. Otherwise a scanner has been at
// it, and the stored page may not be its own.
fn move_unchanged(from: Path, to: Path, seen: io.Stat) {
  // A link might lead nowhere from its new folder, and a pipe doesn't hold the scan.
  if seen.kind != :file {
    fail io.error(from, if seen.kind == :link { :link } else { :not_file })
  }

  // The syncs aren't left to the rename, so that there's no wait between it and the last look.
  io.sync(from)
  if io.is_open_for_writing(from) == true { fail io.error(from, :busy) }
  now = io.stat_no_follow(from) else fail io.error(from, :missing)
  if now != seen { fail io.error(from, :changed) }
  io.rename_new(from, to, durable: false)
}

// Undoes the move of a scan that isn't the stored one.
fn put_back(moved: Path, home: Path) {
  {
    // This program's limits refuse to rename a file to one that an argument names, as if they were
    // on different disks. It never removes a file, so the one that was moved has to stay.
    io.rename_new(moved, home, durable: false) catch io.Error { reason: :cross_device, .. } {
      file_details.copy_new(moved, home)
      fail BadMove.not_stored(moved.display(), "a copy has been put back")
    }
  } catch io.Error(e) {
    fail BadMove.not_stored(moved.display(), "it couldn't be put back: {e}")
  }

  sync_move(moved, home) catch e {
    fail BadMove.not_stored(home.display(), "a crash could leave it in the other folder: {e}")
  }
}

fn sync_move(from: Path, to: Path) {
  io.sync_parent(to)
  io.sync_parent(from)
}
