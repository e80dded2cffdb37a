// The watcher keeps up with changes, with events or without them.
import server/scenarios { main_host, remove_file, wait }
import /src/testing/machine { start_watching, sync, totals_soon, with_first_visit }
import /src/testing/output { melt_table, totals }
import /src/testing/samples { plain_sheet }

test "the table follows sheets as they arrive, are corrected and are removed" with scenarios {
  with_first_visit(() => {
    _ = start_watching()
    expect totals() == "0.0"
    sync("2026-07-09_south.csv", plain_sheet("A,12:00,240,"))
    expect totals_soon() == "0.0 140.0"
    sync("2026-07-05_north.csv", plain_sheet("A,12:00,120,220"))
    expect totals_soon() == "0.0 20.0 40.0"
    sync("2026-07-05_north.csv", plain_sheet("A,12:00,125,220"))
    expect totals_soon() == "0.0 25.0 45.0"
    sync("2026-07-05_north_r3.csv", plain_sheet("A,12:00,125,230"))
    sync("2026-07-05_north_r2.csv", plain_sheet("A,12:00,125,210"))
    expect totals_soon() == "0.0 25.0 35.0"
    remove_file("sheets/2026-07-09_south.csv")
    expect totals_soon() == "0.0 25.0"
  })
}

test "a problem is logged once while it lasts, and an unchanged table isn't saved" with scenarios {
  with_first_visit(() => {
    watcher = start_watching()
    for rows in ["A,noon,120,", "A,noon,120,", "A,12:00,120,", "A,noon,120,"] {
      sync("2026-07-05_north.csv", plain_sheet(rows))
      wait(3m)
    }

    expect watcher.stderr().count("unreadable row") == 2
    expect watcher.stderr().count("wrote the melt table") == 3
  })
}

test "a burst of syncs makes one table, once it pauses" with scenarios {
  with_first_visit(() => {
    watcher = start_watching()
    for day in 2..=5 {
      sync("2026-07-0{day}_north.csv", plain_sheet("A,12:00,10{day},"))
      wait(200ms)
      expect totals() == "0.0"
    }

    expect totals_soon() == "0.0 2.0 3.0 4.0 5.0" and watcher.stderr().count("wrote") == 2
  })
}

test "syncs that never pause don't hold up the table" with scenarios {
  with_first_visit(() => {
    _ = start_watching()
    for _ in 0..60 {
      sync("2026-07-05_north.csv", plain_sheet("A,12:00,120,"))
      wait(100ms)
    }

    expect totals() == "0.0 20.0"
  })
}

test "a change with no event, or a table that was removed, is seen in a minute" with scenarios {
  with_first_visit(() => {
    _ = start_watching()
    main_host().edit_disk(disk => {
      disk.files["sheets/2026-07-05_north.csv"] = plain_sheet("A,12:00,120,").into_bytes()
    })

    expect totals_soon() == "0.0"
    wait(1m)
    expect totals() == "0.0 20.0"
    remove_file("out/melt.csv")
    wait(1m)
    expect totals() == "0.0 20.0"
  })
}

test "an old table that's put back over the new one doesn't stay" with scenarios {
  with_first_visit(() => {
    _ = start_watching()
    earlier = melt_table()
    sync("2026-07-05_north.csv", plain_sheet("A,12:00,120,"))
    expect totals_soon() == "0.0 20.0"
    main_host().write_file("out/melt.csv", earlier)
    wait(1m)
    expect totals_soon() == "0.0 20.0"
  })
}

test "whichever step of starting the watch fails, the table keeps up" with scenarios {
  step = each("open", "add", "remove", "read")

  // The watcher has a watch of its own, and so does each listing of the folder.
  call = if step == "remove" { 1 } else { each(1, 2) }
  reason = each("too_many", "full", "unsupported", "other")
  with_first_visit(() => {
    watcher =
      simulate(replay: "error(Watch.{step}, {call}, failed({reason}))", () => start_watching())
    expect totals() == "0.0"
    sync("2026-07-05_north.csv", plain_sheet("A,12:00,120,"))
    wait(6s)
    expect watcher.exit_code() is none and totals() == "0.0 20.0"
  })
}

test "a machine that has run out of watches still gets its table" with scenarios {
  with_first_visit(() => {
    main_host().edit_disk(disk => { disk.max_watches = 0 })
    watcher = start_watching()
    expect watcher.exit_code() is none and totals() == "0.0"
    sync("2026-07-05_north.csv", plain_sheet("A,12:00,120,"))
    wait(20s)
    expect totals() == "0.0 20.0" and watcher.stderr().count("can't watch") == 1

    // Once there's a watch to be had, changes are seen at once.
    main_host().edit_disk(disk => { disk.max_watches = none })
    wait(6s)
    for length in 121..=123 {
      sync("2026-07-05_north.csv", plain_sheet("A,12:00,{length},"))
      expect totals_soon() == "0.0 {length - 100}.0"
    }
  })
}
