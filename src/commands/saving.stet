// Saves files without ever replacing one.
part of main

// A file that's already there may be the only copy of another page, so it's never replaced. It
// counts as saved if it has these very bytes, so that a run that was interrupted can be repeated.
fn save_once(path: Path, contents: [u8]) {
  claim if succeeds {
    io.save_new(path, contents) returned _
      or any io.read(found_at, _) returned found { found_at == path and found == contents }
        and io.sync(path) returned _
        and io.sync_parent(path) returned _
  }

  io.save_new(path, contents) catch e {
    if e.reason is not :exists or io.read(path) != contents { fail e }
    io.sync(path)
    io.sync_parent(path)
  }
}

// Saves as `save_once` does, but lets go of the contents before it waits for the disk. Otherwise
// the pages that are waiting would take most of the memory. If the name is taken, or anything else
// stops it from being saved this way, the contents are made again for `save_once` to deal with.
fn save_large_once<E>(folder: Path, name: Str, make: fn() -> List<u8> fails E) {
  path: Path = "{folder}/{name}"
  is_free = not (io.exists(path) catch _ { true })
  if not (is_free and save_and_release(folder, name, make())) { save_once(path, make()) }
}

// Returns false if nothing has been saved, and the disk hasn't lost anything that it was given.
fn save_and_release(folder: Path, name: Str, take contents: List<u8>) -> Bool {
  opened = io.Folder.open_to_edit(folder) catch _ { return false }
  var held = contents
  file_changes.save_many((edit batch) => {
    options = file_changes.SaveOptions { mode: 0o666, overwrite: :nothing }
    batch.stage(opened, name, options, add => add(held)) catch _ { return false }
    held = []
    true
  }) catch io.Error { reason: :exists | :busy, .. } {
    false
  }
}
