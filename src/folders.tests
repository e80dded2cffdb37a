// These tests change the folder while it's being listed, which the fake disk does in one step.
import file_details
import system { At, Disks, FakeDisk }
import unix { FakeWatch, Watch }
import ./history { Step }

with Fs, Disk, FileInfo, FileControl, Disks = FakeDisk.new(), Watch = FakeWatch.new()

const header = "stake,time,exposed_cm,extended_to_cm\n"
const extension = header + "S01,09:30,120,220\n"
const stakes = "stake,also\nS1,S01\n"

// S1's middle intervals touch 5 July, when it was extended under another spelling.
const true_steps: List<Step> = [:first, :melted(10), :melted(20), :melted(70), :melted(5)]

fn fill_folder() {
  io.make_folders("sheets")
  io.make_folders("elsewhere")
  put("stakes.csv", stakes)
  put(revision_name(1), extension)
  for (day, length) in [("06-28", 90), ("07-01", 100), ("07-15", 290), ("07-18", 295)] {
    put("2026-{day}_north.csv", "{header}S1,09:30,{length},\n")
  }
}

fn put(name: Str, contents: Str) { io.save("sheets/{name}", contents) }
fn revision_name(revision: Int) -> Text { "2026-07-05_north_r{revision}.csv" }

// Each of these leaves the folder with a whole list and a whole visit at every moment.
type Change = add_then_remove | rename | replace_sheet | replace_list | add_temporary_file

// Makes the change for the nth time, and returns the names that it touched.
fn Change.make(self, n: Int) -> List<Text> {
  (from, to) = (revision_name(n), revision_name(n + 1))
  match self {
    :add_then_remove => {
      put(to, extension)
      io.remove("sheets/{from}")
      [from, to]
    }
    :rename => {
      io.rename("sheets/{from}", "sheets/{to}")
      [from, to]
    }
    :replace_sheet => {
      put(revision_name(1), extension)
      [revision_name(1)]
    }
    :replace_list => {
      put("stakes.csv", stakes)
      ["stakes.csv"]
    }
    :add_temporary_file => {
      put(".photo{n}", "")
      [".photo{n}"]
    }
  }
}

// A disk on which a change comes during each of the first `changes` listings, or during all of
// them. Such a listing has only the names that weren't touched, which is all that Linux promises.
type BusyDisk { change: Change, changes: Int?, is_clock_coarse: Bool, listings: Int = 0 }

BusyDisk is Fs {
  forward begin,
    read,
    write,
    list_with_stat,
    stat_path,
    prefetch,
    mkdir,
    mkdir_above,
    rename,
    remove

  fn list(edit self, at: At) -> Fs.list {
    @listings += 1
    if @changes is some(most) and @listings > most { return Fs.list(at) }
    :ok(names) = Fs.list(at) else panic("the folder is there")
    touched = {
      before = io.stat("sheets") else panic("the folder is there")
      made = @change.make(@listings)
      if @is_clock_coarse {
        file_details.set_times("sheets", before.modified, before.modified)
      }

      made
    } catch e {
      panic("the change can be made: {e}")
    }

    :ok(names.filter(name => not touched.has(name)))
  }
}

// A network share can be watched, but says nothing of what another machine does.
type Events = reported | refused | silent

Events is Watch {
  forward open, add_tree, remove, read, close

  fn add(self, queue: unix.Watcher, path: Path) -> Watch.add {
    match self {
      :reported => Watch.add(queue, path)
      :refused => :failed(:full)
      :silent => Watch.add(queue, "elsewhere")
    }
  }
}

// Returns S1's steps, or none if the reading failed. A season that's read has no warning.
fn steps_read(take disk: BusyDisk, events: Events) -> List<Step>? {
  fill_folder()
  with Fs = take disk, Watch = events {
    season = Folders { sheets: "sheets", output: "out" }.read_season() catch e {
      expect e.reason == :changed
      return none
    }

    expect season.warnings == [] and season.stakes.size == 1
    season.stakes[0].history.entries.map(entry => entry.step)
  }
}

test "however a few files are replaced during a reading, nothing is lost" {
  disk = BusyDisk { change: each(Change.all), changes: each(0..=5), is_clock_coarse: false }
  expect steps_read(disk, each(Events.all)) == true_steps
}

test "with events, nothing is lost or held back even if the folder never stops changing" {
  disk = BusyDisk { change: each(Change.all), changes: none, is_clock_coarse: each(false, true) }
  expect steps_read(disk, :reported) == true_steps
}

test "with no events, the reading of a folder that never stops changing fails" {
  disk = BusyDisk { change: each(Change.all), changes: none, is_clock_coarse: false }
  expect steps_read(disk, each(Events.refused, :silent)) is none
}

test "one replacement loses nothing, even if neither an event nor the folder's time shows it" {
  disk = BusyDisk { change: each(Change.all), changes: 1, is_clock_coarse: true }
  expect steps_read(disk, each(Events.refused, :silent)) == true_steps
}
