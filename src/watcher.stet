// Keeps the melt table and the summary up to date as files arrive. A change is only a cue to read
// the whole folder again, so an event that's lost, repeated or out of order does no harm.
import file_watch { TreeWatch }
import io
import logging
import system
import tasks
import ./alerts { Alert }
import ./folders { Folders, OutputLock, Table }
import ./rates { Limits }
import ./report
import ./season { Season }
import ./summary
import ./visits

// A tablet syncs in a burst, so we wait for a pause in it, but not without end.
const quiet_after_burst = 250ms
const longest_burst = 5s

// It takes two steps to swap one folder for another, and SHEETS is missing between them.
const time_to_swap_folders = 250ms

// Linux reports nothing when another machine writes to a network share.
const poll_interval = 1m
const retry_interval = 5s

pub type Watcher {
  folders: Folders,
  lock: OutputLock,
  limits: Limits,
  // These three only keep us from saving or logging the same thing again.
  saved: Map<Table, Text> = Map(),
  alerts: Set<Alert> = Set(),
  failure: Text? = none,
}

// Why the watcher stops following a folder. A watch stays with its own, so it's of no use once that
// has gone, or SHEETS leads to another.
type Ending = canceled | folder_gone | other_folder

// What came of waiting for a change.
type News = changed | nothing | folder_gone

pub fn Watcher.new(take folders: Folders, take lock: OutputLock, limits: Limits) -> Watcher {
  Watcher { folders, lock, limits }
}

// Brings the tables up to date, and logs what has newly gone wrong with the sheets.
pub fn Watcher.rebuild(edit self) -> Season {
  // If this succeeds, the tables that were last saved are those of the folder as it was just read.
  claim if succeeds {
    last Folders.read_season returned season and identical(season, result)
  }

  claim if succeeds {
    @saved.get(:melt) == report.melt_table(result, @limits)
      and @saved.get(:summary) == summary.text(result, @limits)
  }

  // Others may write to the output folder, so each has just been saved or seen on the disk.
  claim if succeeds {
    last Watcher.refresh(_, :melt, contents) returned _ and @saved.get(:melt) == contents
  }

  claim if succeeds {
    last Watcher.refresh(_, :summary, contents) returned _ and @saved.get(:summary) == contents
  }

  // Even if it fails, `saved` never names a table that the disk may not have.
  claim every which, text in @saved {
    (last Folders.save_table(_, which, contents) returned _ and contents == text)
      or ((old @saved).get(which) == text
        and not Folders.save_table(_, which, _) called
        and not Folders.lock_output called)
  }

  current = @folders.read_season()
  found = alerts.list(current, @limits)
  for alert in found {
    if not @alerts.has(alert) { alert.log() }
  }

  @alerts = Set.of(found)
  if not @folders.is_locked_by(@lock) {
    @saved.clear()  // Another run may have written to the new folder.
    @lock = @folders.lock_output()
  }

  // The two can't be replaced in one step. This order never lets the summary get ahead.
  wrote_melt = @refresh(:melt, report.melt_table(current, @limits))
  wrote_summary = @refresh(:summary, summary.text(current, @limits))
  if wrote_melt {
    logging.info("wrote the melt table", [("stakes", "{current.stakes.size}")])
  } else if wrote_summary {
    logging.info("wrote the summary")
  }

  current
}

// Saves a table unless the disk already has it, and returns whether it did.
fn Watcher.refresh(edit self, which: Table, take text: Text) -> Bool {
  claim if succeeds {
    (last io.save(_, contents, _) returned _ and contents == (old text).bytes)
      or (last io.read(_, _) returned contents and contents == (old text).bytes)
  }

  if @saved.get(which) == text and @folders.has_table(which, text) { return false }
  _ = @saved.swap_remove(which)  // A save that fails may have left either table there.
  @folders.save_table(which, text)
  @saved[which] = text
  true
}

// Runs until the task is canceled. Fails if the folder is removed or moved, and no other takes its
// place.
pub fn Watcher.run(edit self) {
  // It only gives up when it has just looked for the folder by its name, and found none.
  claim if fails { last Folders.are_sheets_gone returned true }

  while not tasks.is_canceled() {
    match @follow_one_folder() {
      :canceled => return
      :folder_gone | :other_folder => {
        _ = tasks.sleep(time_to_swap_folders)
        if @folders.are_sheets_gone() { fail io.error(@folders.sheets, :missing) }
      }
    }
  }
}

fn Watcher.follow_one_folder(edit self) -> Ending {
  watched = @folders.sheets_id()

  // The watch begins before the first look, so that no sheet can arrive unseen between the two.
  started = @poll_until_watched() catch _ { return :folder_gone }
  var watch = started else return :canceled
  while not tasks.is_canceled() {
    @try_to_rebuild()

    // This comes after the look, so that the tables never follow a folder that isn't watched.
    if @folders.sheets_id() is some(now) and now != watched { return :other_folder }

    limit = if @failure is none { poll_interval } else { retry_interval }
    if wait_for_burst(edit watch, limit) == :folder_gone { return :folder_gone }
  }

  :canceled
}

// A sync tool may have used up the system's watches. Returns none if the task is canceled, and
// fails only if the folder is missing.
fn Watcher.poll_until_watched(edit self) -> TreeWatch? {
  var has_warned = false
  while not tasks.is_canceled() {
    watch = file_watch.watch_tree_filtered(@folders.sheets, [], is_irrelevant) catch e {
      if e.reason is :missing { fail e }
      if not has_warned {
        logging.warn("can't watch the folder, so polling it", [("reason", "{e.reason}")])
      }

      has_warned = true
      @try_to_rebuild()
      _ = tasks.sleep(retry_interval)
      continue
    }

    return watch
  }

  none
}

// A full disk or a share that's down may mend, so neither ends the season's watch.
fn Watcher.try_to_rebuild(edit self) {
  _ = @rebuild() catch e {
    reason: Text = "{e.unquoted()}"
    if @failure != reason {
      logging.error("the melt table is out of date", [("reason", "{reason}")])
    }

    @failure = reason
    return
  }

  if @failure.take() is not none { logging.info("the melt table is up to date again") }
}

// Waits up to `limit` for a change, and then for the end of the burst that it begins.
fn wait_for_burst(edit watch: TreeWatch, limit: Duration) -> News {
  first = wait_for_change(edit watch, limit)
  if first != :changed { return first }

  deadline = Clock.monotonic() + longest_burst
  while Clock.monotonic() < deadline {
    match wait_for_change(edit watch, quiet_after_burst) {
      :changed => {}
      :nothing => break
      :folder_gone => return :folder_gone
    }
  }

  :changed
}

fn wait_for_change(edit watch: TreeWatch, limit: Duration) -> News {
  answer = tasks.limit_waits(limit, () => watch.next_skipping(is_irrelevant)) catch e {
    if e.reason is :closed | :missing { return :folder_gone }

    // The watch can be tried again. Until it mends, we read the folder after each such wait.
    _ = tasks.sleep(retry_interval)
    return :nothing
  }

  changes = answer else return :nothing
  if changes.any(change => change.kind is :watch_ended) { :folder_gone } else { :changed }
}

// Leaving out subfolders also keeps our own saves from waking us, if OUT is one of them.
fn is_irrelevant(name: [u8], is_folder: Bool) -> Bool {
  is_folder or visits.classify(system.decode_file_name(name)) is :temporary
}
