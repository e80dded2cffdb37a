// Lists a folder that others are changing. Linux lists a large folder in pieces, and may skip any
// name that comes or goes meanwhile. So when one file replaces another, a listing can have neither.
import io
import system
import tasks
import unix { Watch }

// Together, these outlast a short burst of changes on a network share.
const max_tries = 20
const pause_between_tries = 50ms

// The events are already queued when they're read, so this only has to be long enough to look.
const wait_for_events = 5ms

// Returns every name that `folder` had at some one moment, and maybe others that came or went just
// then. Fails with :changed if it can't be sure of that. `path` is where the folder was opened.
pub fn list(folder: io.Folder, path: Path) -> List<Text> {
  for _ in 0..max_tries {
    if try_to_list(folder, path) is some(names) { return names }
    _ = tasks.sleep(pause_between_tries)
  }

  fail folder.error("", :changed)
}

fn try_to_list(folder: io.Folder, path: Path) -> List<Text>? {
  watch = ScanWatch.start(path)
  before = folder.stat()

  // One replacement can only spoil one of these, even if nothing else shows it.
  (first, second) = (folder.list_names(), folder.list_names())
  seems_still = first == second and folder.stat() == before

  // Events name all that a listing may have skipped, so with them the folder needn't hold still.
  // But having none proves nothing, since there are none for another machine's changes to a share.
  if watch?.finish() is some(changed) and not changed.is_empty() {
    return Set.of(first + second + changed).keys()
  }

  if seems_still { first } else { none }
}

// This isn't a `TreeWatch`, which can't tell having no more events from having no time to look.
type ScanWatch { queue: unix.Watcher, id: Int }

fn ScanWatch.start(path: Path) -> ScanWatch? {
  :ok(queue) = Watch.open() else return none
  :ok(id) = Watch.add(queue, path) else return none
  ScanWatch { queue, id }
}

// Returns the names that have come or gone since the start, or none if any may have been missed.
fn ScanWatch.finish(self) -> List<Text>? {
  // The watch ends first, so that its events do too, even if the folder never stops changing.
  :done = Watch.remove(@queue, @id) else return none
  var names = List<Text>()
  loop {
    changes = match tasks.limit_waits(wait_for_events, () => Watch.read(@queue)) {
      :ok(more) => more
      :timed_out => return names
      else => return none
    }

    for change in changes {
      match change.kind {
        :created | :removed | :moved_away | :moved_here => {
          names.push(system.decode_file_name(change.name))
        }
        :events_lost => return none
        :written | :closed_after_write | :metadata_changed | :watch_ended | :unreadable => {}
      }
    }
  }
}
