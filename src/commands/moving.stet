// Moves each scan into the folder that `--done` names, once its page is stored.
part of main

// What went wrong with a scan after a page was stored under its name.
type BadMove =
  | not_moved(io.Error)
  | unsettled(io.Error)
  | not_stored(place: Text, why: Text)  // it isn't known to be the scan that was read

BadMove is Shown {
  fn text(self) -> Text {
    match self {
      :not_moved(cause) => "stored but not moved: {cause}"
      :unsettled(cause) => "stored, but its move needs checking: {cause}"
      :not_stored(place, why) => "not stored, and now at \"{place}\": {why}"
    }
  }
}

fn store_and_move(
  scan: cli.File,
  forms: [Form],
  tolerance: Tolerance,
  out: Path,
  done: Path,
) -> Text {
  claim before io.rename_new { store(scan, out: out) returned _ }

  // The scan only goes to its own name in `done`, or back from there.
  claim before io.rename_new(source, target, _) {
    scan.path().name() is some(name)
      and (source == scan.path() and target == path_in(done, name)
        or source == path_in(done, name) and target == scan.path())
  }

  claim before file_details.copy_new(source, target, _) {
    scan.path().name() is some(name) and source == path_in(done, name) and target == scan.path()
  }

  // Once it's been moved, it only counts as done if it's read back from `done`, and is the picture
  // that was stored.
  claim if succeeds {
    any store(_, _, _, _) returned receipt {
      after io.rename_new(_, target, _) returned _ { read_picture(target) returned receipt.picture }
    }
  }

  from = scan.path()
  seen = stat_of(from)
  Receipt { picture, summary } = store(scan, forms, tolerance, out)
  name = from.name() else panic("only a folder has no name, and it isn't a picture")
  to = path_in(done, name)
  if look_before_move(from, to, seen, picture) is :already_there { return summary }

  // The syncs aren't left to the rename, so that there's no wait between it and the last look.
  io.rename_new(from, to, durable: false) catch e { fail BadMove.not_moved(e) }
  look_after_move(from, to, picture)
  sync_move(from, to) catch e { fail BadMove.unsettled(e) }
  "{summary}, moved"
}

fn path_in(folder: Path, name: system.FileName) -> Path { "{folder}/{name}" }

type Readiness = ready | already_there

// Fails unless a scan can be moved, or has no need to be. It has to have the picture that was
// stored, and to be moved it also has to be as it was `seen` before that was read. Otherwise a
// scanner has been at it, and the stored page may not be its own.
fn look_before_move(from: Path, to: Path, seen: io.Stat, picture: Bitmap) -> Readiness {
  if seen.kind == :file {
    check_picture(from, picture) catch e {
      may_be_there = is_same_place(from, to) catch _ { true }
      fail if may_be_there { BadMove.not_stored(from.display(), "{e}") } else { :not_moved(e) }
    }
  }

  {
    if is_same_place(from, to) { return :already_there }

    // A link might lead nowhere from its new folder, and a pipe doesn't hold the scan.
    if seen.kind == :link { fail io.error(from, :link) }
    if seen.kind != :file { fail io.error(from, :not_file) }
    io.sync(from)
    if io.is_open_for_writing(from) == true { fail io.error(from, :busy) }
    if stat_of(from) != seen { fail io.error(from, :changed) }
  } catch e {
    fail BadMove.not_moved(e)
  }

  :ready
}

// A scan can still be replaced in the instant after the last look. So this fails unless the file
// that was moved has the stored picture, and puts any other back.
fn look_after_move(from: Path, to: Path, picture: Bitmap) {
  check_picture(to, picture) catch e {
    if e.reason is :missing { fail BadMove.unsettled(e) }
    put_back(to, from)
    fail BadMove.not_moved(io.error(from, e.reason))
  }
}

// Fails unless a file has this picture. Its size, time and inode can all be those of another file.
fn check_picture(path: Path, picture: Bitmap) {
  claim if succeeds { read_picture(path) returned picture }

  // A pipe might never end.
  if stat_of(path).kind != :file { fail io.error(path, :changed) }
  found = read_picture(path) catch pbm.Invalid(_) { fail io.error(path, :changed) }
  if found != picture { fail io.error(path, :changed) }
}

// Undoes the move of a scan that isn't the stored one.
fn put_back(moved: Path, home: Path) {
  {
    // This program's limits refuse to rename a file to one that an argument names, as if they were
    // on different disks. It never removes a file, so the one that was moved has to stay.
    io.rename_new(moved, home, durable: false) catch io.Error { reason: :cross_device, .. } {
      file_details.copy_new(moved, home)
      fail BadMove.not_stored(moved.display(), "a copy has been put back")
    }
  } catch io.Error(e) {
    fail BadMove.not_stored(moved.display(), "it couldn't be put back: {e}")
  }

  sync_move(moved, home) catch e {
    fail BadMove.not_stored(home.display(), "a crash could leave it in the other folder: {e}")
  }
}

fn sync_move(from: Path, to: Path) {
  io.sync_parent(to)
  io.sync_parent(from)
}
