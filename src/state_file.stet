// Reads and saves the command's state file, which other runs may be saving to as well.
//
// Of two runs that save to one file, at most one may succeed (rule 12 in NOTES.md). What keeps them
// safe is the order of these steps:
// 1. Before it prints anything, a run notes what's at its target, and keeps that file open.
// 2. It waits its turn to make a *draft*, which is a new file beside the target. The turn lasts
//    until the draft is renamed or removed, so no other run can save between steps 4 and 5.
// 3. It locks the draft, and then writes the state there and syncs it.
// 4. It checks that the target is still what it found, and that the run which saved that has
//    unlocked it.
// 5. It renames the draft into place.
// 6. It syncs the folder. If that fails, it undoes the save by putting back what it found.
// 7. It closes the draft, which unlocks it. So no run builds on a save that may yet be undone.
//
// A run may undo only its own save. Two runs can save the same bytes, so it goes by which file has
// the name. std's saves don't say which file they made, so this takes their steps itself.
import cli
import file_changes { Snapshot }
import file_details
import io
import system

// The byte of a draft that's locked. It's past the end of any state, so the lock is in no reader's
// way.
const lock_byte = 1 << 61

// A state that a run carries on from, and the file that it was read from.
pub data Resumed { file: cli.File, state: List<u8> }

pub fn read(file: cli.File) -> Resumed fails io.Error {
  Resumed { file, state: io.read(file.path()) }
}

// Where a run is going to save, and what it found there. That file is kept open, so no other can
// pass for it.
pub type Target { name: cli.File, found: io.File?, contents: Snapshot }

// The failure for a target that's neither new nor the file that's resumed.
pub data Occupied { name: cli.File }

Occupied is Shown {
  fn text(self) -> Text { "{@name}: --save may only replace the file that's resumed" }
}

// Step 1.
pub fn Target.new(name: cli.File, resumed: Resumed?) -> Target fails io.Error | Occupied {
  if resumed is some(Resumed { file, state }) and are_one_file(file, name) {
    return Target { name, found: io.open(name.path()), contents: Snapshot { bytes: state } }
  }

  if io.exists(name.path()) { fail Occupied { name } }
  Target { name, found: none, contents: Snapshot { bytes: none } }
}

// Names come first, since a file that another run is replacing can look like two files.
fn are_one_file(a: cli.File, b: cli.File) -> Bool fails io.Error {
  a.text() == b.text() or io.is_same_file(a.path(), b.path())
}

// Puts a state in place of what was found, or fails and leaves that there. It fails if another run
// has saved there in the meantime. A link is followed, but a failure has the name that was given.
pub fn save(target: Target, state: [u8]) fails io.Error {
  given = target.name.path()
  target.replace_or_undo(file_details.resolve_link(given), state) catch e {
    fail io.error(given, e.reason)
  }
}

// Steps 2 to 7.
fn Target.replace_or_undo(self, path: Path, state: [u8]) fails io.Error {
  folder = match Disk.open_to_change(:path(path)) {
    :ok(opened) => opened
    :failed(reason) => fail io.error(path, reason)
  }

  draft = wait_for_draft(folder, path)
  {
    @write_and_rename(draft, path, state) catch e {
      _ = Disk.unlink(draft.handle)
      fail e
    }

    io.sync_parent(path)
  } catch e {
    // If the state hasn't changed, there's nothing to undo. Whichever file has the name, the next
    // run starts from the same bytes, and prints this run's lines again.
    is_undone = @contents.bytes == some(state) or @undo(draft, path, state)

    // A draft that's been removed takes up room until it's closed, perhaps on a full disk. One
    // that's in place holds other runs off until then, and the warning below could be slow.
    _ = Disk.close(draft.handle)
    if is_undone { fail e }

    // A failure would tell billing to drop lines that no later run is going to print.
    io.print_error("gantry: the state was saved, but may not survive a power cut: {e}")
  }
}

// Step 2.
fn wait_for_draft(folder: system.OpenFile, path: Path) -> io.File fails io.Error {
  name = path.name() else fail io.error(path, :invalid)

  // A final slash means a folder, but `name` drops it. So the draft would be for the file "next",
  // while the checks looked at "next/".
  if path.display().ends_with("/") { fail io.error(path, :invalid) }
  loop {
    match Disk.draft_in_turn(folder, name.bytes, :writable, 0o600) {
      :ok(draft) => return io.File.of(draft, path.display())
      :failed(:busy) => _ = Timer.sleep(10ms)
      :failed(reason) => fail io.error(path, reason)
    }
  }
}

// Steps 3 to 5. A rename that fails may still have put the draft in place.
fn Target.write_and_rename(self, draft: io.File, path: Path, state: [u8]) fails io.Error {
  _ = Disk.lock(draft.handle, lock_byte, 1, :exclusive)  // Some disks have no locks.
  draft.add(state)
  draft.sync()
  if not @is_safe_to_replace(path) { fail draft.error(:changed) }
  match Disk.publish(draft.handle, even_if_canceled: false, stays_open: true) {
    :done => {}
    :failed(reason) => fail draft.error(reason)
    else => fail draft.error(:other)
  }
}

// Step 4.
fn Target.is_safe_to_replace(self, path: Path) -> Bool fails io.Error {
  if @found is some(file) {
    // The lock comes first, since a run undoes its save before it lets go.
    if Disk.is_locked(file.handle, lock_byte, 1) is :locked { return false }
    if not is_at(file, path) { return false }
  }

  file_changes.snapshot(path).bytes == @contents.bytes
}

// Puts back what was found, if the draft has taken its place. Returns false if it's stuck there.
fn Target.undo(self, draft: io.File, path: Path, state: [u8]) -> Bool {
  if (is_at(draft, path) catch _ { false }) {
    saved = Snapshot { bytes: state }
    match @contents.bytes {
      some(resumed) => saved.replace_if_unchanged(path, resumed) catch _ {}
      none => saved.remove_if_unchanged(path) catch _ {}
    }
  }

  not (is_at(draft, path) catch _ { false })
}

fn is_at(file: io.File, path: Path) -> Bool fails io.Error {
  io.stat(path) is some(there) and there.is_same_file(file.stat())
}
