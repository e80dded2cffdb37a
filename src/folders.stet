// The folder that the tablets sync into, and the folder that gets the tables.
import io
import ./faults { Fault }
import ./folder_scan
import ./season { Season }
import ./sheet { Sheet }
import ./stake_list { StakeList }
import ./visits { Version }

// A real sheet has a few kilobytes. With no limit, one stray file could use up all the memory.
const max_sheet_bytes = 10_000_000

pub data Folders { sheets: Path, output: Path }

// A sheet that can't be read is only a warning. But this fails if the machine is at fault, as when
// a share is down, or if the folder can't be listed for sure, so that the last good table is kept.
pub fn Folders.read_season(self) -> Season {
  // No sheet is parsed unless it has passed the checks for a writer.
  claim before sheet.parse(name, _, contents) {
    last read_finished(_, name) returned bytes and bytes == contents
  }

  // Nor is the list, and it's only taken to be absent if the folder has no such file.
  claim before stake_list.parse(contents) {
    last read_finished(_, "stakes.csv") returned bytes and bytes == contents
  }

  claim before season.derive(file_names, _, given) {
    (given is :absent) == not file_names.has("stakes.csv")
  }

  // Others fill this folder, so it's opened in the way that follows no link.
  folder = io.Folder.open_to_read(@sheets)
  names = folder_scan.list(folder, @sheets).filter(name => not is_subfolder(folder, name))
  list: StakeList = if names.has(visits.list_name) { read_list(folder) } else { :absent }
  season.derive(names, version => read_sheet(folder, version), list)
}

// Each name is looked up by itself, so that one that's denied doesn't spoil the whole listing.
fn is_subfolder(folder: io.Folder, name: Str) -> Bool {
  stat = folder.stat(name) catch io.Error { reason: :denied, .. } { return false }
  stat?.kind == :folder
}

fn read_sheet(folder: io.Folder, version: Version) -> Sheet {
  contents = read_finished(folder, version.name) catch e {
    return Sheet.unreadable(why_unreadable(e) else fail e)
  }

  sheet.parse(version.name, version.visit.day, contents)
}

fn read_list(folder: io.Folder) -> StakeList {
  contents = read_finished(folder, visits.list_name) catch e {
    return :unreadable(Fault { reason: why_unreadable(e) else fail e })
  }

  stake_list.parse(contents)
}

// Returns none if it's the machine that's at fault, and not the file.
fn why_unreadable(error: io.Error) -> Text? {
  match error.reason {
    :changed => "it's still being written"
    :missing | :is_folder => "it went as it was being read"
    :denied | :link | :not_file | :too_large => "{error.reason}"
    else => none
  }
}

// Half a sheet looks whole if it stops between two rows. A writer may come or go during the read,
// so this looks for one on both sides of it.
fn read_finished(folder: io.Folder, name: Str) -> List<u8> {
  claim if succeeds {
    last io.Folder.read(_, name, _) returned bytes and bytes == result
  }

  claim before io.Folder.read(_, path, _) { io.Folder.is_open_for_writing(_, path) called }
  claim if succeeds {
    after io.Folder.read(_, path, _) returned _ { io.Folder.is_open_for_writing(_, path) called }
  }

  claim if succeeds {
    every io.Folder.is_open_for_writing(_, _) returned is_open { is_open != true }
  }

  had_writer = folder.is_open_for_writing(name) == true
  contents = folder.read(name, max_sheet_bytes)
  if had_writer or folder.is_open_for_writing(name) == true { fail folder.error(name, :changed) }
  contents
}

// Which folder it is, whatever name leads to it.
pub type FolderId { device: Int, inode: Int }

fn FolderId.of(stat: io.Stat) -> FolderId { FolderId { device: stat.device, inode: stat.inode } }

// The folder that `sheets` leads to now, if that can be told.
pub fn Folders.sheets_id(self) -> FolderId? {
  stat = try (io.stat(@sheets) catch _ { none })
  if stat.kind == :folder { FolderId.of(stat) } else { none }
}

// A disk that fails to answer may still have the folder.
pub fn Folders.are_sheets_gone(self) -> Bool {
  stat = io.stat(@sheets) catch _ { return false }
  stat?.kind != :folder
}

// Keeps out a second run, which could save an older table over a newer one.
pub type OutputLock { lock: io.Lock, folder: FolderId }

pub fn Folders.lock_output(self) -> OutputLock {
  folder = io.Folder.open_or_create(@output)
  lock = folder.lock(0s)
  stat = folder.stat() else fail folder.error("", :missing)
  OutputLock { lock, folder: FolderId.of(stat) }
}

// A lock stays with its folder, so it's worth nothing once that has been removed or replaced.
pub fn Folders.is_locked_by(self, lock: OutputLock) -> Bool {
  io.stat(@output) is some(now) and FolderId.of(now) == lock.folder
}

pub table Table | file_name: Str {
  melt          | "melt.csv"
  summary       | "summary.csv"
}

fn Folders.path_of(self, which: Table) -> Path { "{@output}/{which.file_name}" }

// Whatever keeps the table from being read, a save will either mend it or report it.
pub fn Folders.has_table(self, which: Table, contents: Str) -> Bool {
  if io.stat(@path_of(which))?.kind != :file { return false }  // Reading a pipe would wait forever.
  on_disk = io.read(@path_of(which), contents.size) catch _ { return false }
  on_disk == contents.bytes
}

pub fn Folders.save_table(self, which: Table, contents: Str) {
  claim if succeeds {
    last io.save(_, saved, _) returned _ and saved == contents.bytes
  }

  io.save(@path_of(which), contents)
}
