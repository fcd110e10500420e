// Saves a state to a file that other runs may be saving to as well.
//
// A save whose last sync fails has to be taken back, and only if it's this run's own. Two runs can
// save the same bytes, so it goes by which file has the name. std's saves don't say which file they
// made, so this takes their steps itself.
import file_changes { Snapshot }
import file_details
import io
import system

// A run locks this byte of its new file for as long as it might take that back. It's past the end
// of any state, so the lock is in no reader's way.
const unsettled_byte = 1 << 61

// What a run found where it's going to save. The file is kept open, so no other can pass for it.
pub type Found { file: io.File?, contents: Snapshot }

pub fn Found.nothing() -> Found { Found { file: none, contents: Snapshot { bytes: none } } }

pub fn Found.state(path: Path, resumed: [u8]) -> Found {
  Found { file: io.open(path), contents: Snapshot { bytes: resumed } }
}

// Puts a state in place of what was found, or fails and leaves that there. It fails if another run
// has saved there in the meantime.
pub fn save(path: Path, found: Found, state: [u8]) fails io.Error {
  save_at(file_details.resolve_link(path), found, state) catch e { fail io.error(path, e.reason) }
}

fn save_at(path: Path, found: Found, state: [u8]) fails io.Error {
  folder = match Disk.open_to_change(:path(path)) {
    :ok(opened) => opened
    :failed(reason) => fail io.error(path, reason)
  }

  draft = take_turn(folder, path)
  commit(draft, path, found, state) catch e {
    is_undone = found.contents.bytes == some(state) or take_back(draft, path, found, state)
    _ = Disk.close(draft.handle)
    if is_undone { fail e }

    // A failure would tell billing to drop lines that no later run is going to print.
    io.print_error("gantry: the state was saved, but may not survive a power cut: {e}")
  }
}

// Waits to make a draft. A name has one at a time, until that's published or removed.
fn take_turn(folder: system.OpenFile, path: Path) -> io.File fails io.Error {
  name = path.name() else fail io.error(path, :invalid)
  if path.display().ends_with("/") { fail io.error(path, :invalid) }
  loop {
    match Disk.draft_in_turn(folder, name.bytes, :writable, 0o600) {
      :ok(draft) => return io.File.of(draft, path.display())
      :failed(:busy) => _ = Timer.sleep(10ms)
      :failed(reason) => fail io.error(path, reason)
    }
  }
}

// It can fail after the draft has taken its place.
fn commit(draft: io.File, path: Path, found: Found, state: [u8]) fails io.Error {
  publish(draft, path, found, state) catch e {
    _ = Disk.unlink(draft.handle)
    fail e
  }

  io.sync_parent(path)
}

fn publish(draft: io.File, path: Path, found: Found, state: [u8]) fails io.Error {
  _ = Disk.lock(draft.handle, unsettled_byte, 1, :exclusive)  // Some disks have no locks.
  draft.add(state)
  draft.sync()
  if not found.is_settled_at(path) { fail draft.error(:changed) }
  match Disk.publish(draft.handle, even_if_canceled: false, stays_open: true) {
    :done => {}
    :failed(reason) => fail draft.error(reason)
    else => fail draft.error(:other)
  }
}

// Whether it's still what is at `path`, and the run that put it there can't take it back.
fn Found.is_settled_at(self, path: Path) -> Bool fails io.Error {
  if @file is some(file) {
    // The lock comes first, since a run takes its file back before it lets go.
    if Disk.is_locked(file.handle, unsettled_byte, 1) is :locked { return false }
    if not is_at(file, path) { return false }
  }

  file_changes.snapshot(path).bytes == @contents.bytes
}

fn is_at(file: io.File, path: Path) -> Bool fails io.Error {
  io.stat(path) is some(there) and there.is_same_file(file.stat())
}

// Returns false if the draft is stuck in place.
fn take_back(draft: io.File, path: Path, found: Found, state: [u8]) -> Bool {
  if (is_at(draft, path) catch _ { false }) {
    found.put_back(path, state) catch _ {}
  }

  not (is_at(draft, path) catch _ { false })
}

fn Found.put_back(self, path: Path, state: [u8]) fails io.Error {
  saved = Snapshot { bytes: state }
  match @contents.bytes {
    some(resumed) => saved.replace_if_unchanged(path, resumed)
    none => saved.remove_if_unchanged(path)
  }
}
