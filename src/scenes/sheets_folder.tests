// SHEETS comes to lead to another folder, or to none.
import file_details
import io
import server/scenarios { main_host, wait }
import /src/testing/machine { start_watching, sync, totals_soon, with_no_folder }
import /src/testing/output { totals }
import /src/testing/samples { plain_sheet }

// Does what someone else at the machine would, with events for whatever is watched.
fn on_the_machine(act: fn() fails io.Error) {
  main_host().run_function(() => act() catch e { panic("that can be done: {e}") })
}

// Makes a folder of sheets in which A has melted this much.
fn make_season_in(folder: Str, melt: Int) {
  sync("2026-07-01_north.csv", plain_sheet("A,12:00,100,"), folder)
  sync("2026-07-05_north.csv", plain_sheet("A,12:00,{100 + melt},"), folder)
}

fn point_sheets_at(folder: Str) {
  on_the_machine(() => {
    file_details.make_symlink_below(io.Folder.open_to_edit("."), "link", folder)
    io.rename("link", "sheets")
  })
}

// The ways for SHEETS to come to lead to another folder, and for an old one to go.
type Move = repoint | swap | remove_and_restore | remove_old | move_old | wait_a_minute

// SHEETS leads to the folder that `current` names. Those in `past` are no longer read.
type Site { current: Text = "first", past: List<Text> = [] }

// Any folder that this makes is called `fresh`, or has that melt.
fn Site.make(edit self, move: Move, fresh: Str, melt: Int) {
  match move {
    :repoint => {
      make_season_in(fresh, melt)
      point_sheets_at(fresh)
      @past.push(replace(edit @current, fresh))
    }
    :swap => {
      on_the_machine(() => io.rename("./{@current}", "./{fresh}"))
      wait(100ms)
      make_season_in(@current, melt)
      @past.push(fresh)
    }
    :remove_and_restore => {
      on_the_machine(() => io.remove_tree("./{@current}"))
      make_season_in(@current, melt)
    }
    :remove_old => if @past.pop() is some(folder) {
      on_the_machine(() => io.remove_tree("./{folder}"))
    }
    :move_old => if @past.pop() is some(folder) {
      on_the_machine(() => io.rename("./{folder}", "./{fresh}"))
      @past.push(fresh)
    }
    :wait_a_minute => wait(1m)
  }
}

test "the watcher follows a link to a new folder, and outlasts the old one" with scenarios {
  with_no_folder(() => {
    make_season_in("old", 20)
    point_sheets_at("old")
    watcher = start_watching()
    make_season_in("new", 21)
    point_sheets_at("new")
    wait(1m)
    expect totals() == "0.0 21.0"
    if each(true, false) { on_the_machine(() => io.remove_tree("old")) }
    wait(1s)
    expect watcher.exit_code() is none
    make_season_in("new", 22)
    expect totals_soon() == "0.0 22.0"
  })
}

test "wherever SHEETS comes to lead, the watcher follows it, and quits only once it's gone"
    with scenarios {
  moves = [each(Move.all), each(Move.all), each(Move.all)]
  with_no_folder(() => {
    var site = Site {}, melt = 10
    make_season_in(site.current, melt)
    point_sheets_at(site.current)
    watcher = start_watching()
    for i, move in moves {
      melt += 1
      site.make(move, "folder{i}", melt)
      wait(2s)
      expect watcher.exit_code() is none

      // Once the tables follow a folder, they keep up with it.
      if totals() == "0.0 {melt}.0" {
        melt += 1
        make_season_in(site.current, melt)
        expect totals_soon() == "0.0 {melt}.0"
      }
    }

    make_season_in(site.current, 30)
    wait(62s)
    expect totals() == "0.0 30.0"
    make_season_in(site.current, 31)
    expect totals_soon() == "0.0 31.0"

    on_the_machine(() => io.remove_tree("./{site.current}"))
    wait(2s)
    expect watcher.exit_code() == 1 and watcher.stderr().contains("no such file or folder")
  })
}
