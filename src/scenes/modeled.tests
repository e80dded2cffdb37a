// Generated seasons, on which the program has to agree with the model.
import tasks
import server/scenarios { power_loss, remove_file, run_command, wait }
import /src/model { StakeList, Upload }
import /src/testing/machine { start_watching, sync, with_empty_folder }
import /src/testing/output { melt_rows, melt_table, rows_of, summary, warnings_in }

fn upload_each(uploads: [Upload], delay: Duration) {
  for upload in uploads {
    sync(upload.name(), upload.contents())
    wait(delay)
  }
}

fn expect_as_modeled(uploads: [Upload], list: StakeList?) {
  expected = model.expected(uploads, list)
  with_empty_folder(() => {
    upload_each(uploads, 0s)
    if list is some(stakes) { sync("stakes.csv", stakes.contents()) }
    result = run_command("--once sheets out")
    expect melt_rows() == expected.rows
    expect rows_of(summary()) == expected.summary
    expect warnings_in(result.stderr) == expected.warnings
    expect result.exit_code == expected.exit_code
  })
}

fn mended_unless(has_flaws: Bool, uploads: [Upload]) -> List<Upload> {
  uploads.map(upload => if has_flaws { upload } else { upload.mended() })
}

test "the table and the log of a busy season match a model" (seed: u64) with scenarios {
  expect_as_modeled(model.draw_uploads(seed), none)
}

test "with a list, the tables and the log match a model" (seed: u64, list_seed: u64)
    with scenarios {
  expect_as_modeled(
    each(model.draw_rounds(seed), model.draw_uploads(seed)),
    model.draw_list(list_seed),
  )
}

test "with struck rows, the tables and the log match a model" (
  seed: u64,
  list_seed: u64,
  strike_seed: u64,
) with scenarios {
  uploads = model.draw_strikes(strike_seed, each(model.draw_rounds(seed), model.draw_uploads(seed)))
  expect_as_modeled(uploads, if each(false, true) { model.draw_list(list_seed) } else { none })
}

test "the table matches a model, even after a power cut" (
  early: List<Upload>,
  late: List<Upload>,
  delay_ms: u8,
) with scenarios {
  has_flaws = each(false, true)
  before = mended_unless(has_flaws, early).map(upload => upload.with_two_stakes())
  after = mended_unless(has_flaws, late).map(upload => upload.with_two_stakes())
  with_empty_folder(() => {
    _ = start_watching()
    upload_each(before, Int(delay_ms) * 2ms)
    power_loss()
    _ = start_watching()
    upload_each(after, Int(delay_ms) * 2ms)
    wait(1s)
    expect melt_rows() == model.expected(before + after).rows
  })
}

test "the order of arrival changes nothing, even if tablets sync at once" (uploads: List<Upload>)
    with scenarios {
  synced = mended_unless(each(false, true), uploads).map(upload => upload.with_two_stakes())
  files = Map.of(synced, upload => (upload.name(), upload)).values()
  with_empty_folder(() => {
    _ = start_watching()
    upload_each(files, 300ms)
    wait(1s)
    one_at_a_time = melt_table()

    for file in files { remove_file("sheets/{file.name()}") }
    wait(1s)
    expect melt_table().lines().size == 1
    _ = tasks.all(
      () => upload_each(files.reversed().filter(file => file.party == :north), 260ms),
      () => upload_each(files.reversed().filter(file => file.party == :south), 520ms),
    )
    wait(1s)
    expect melt_table() == one_at_a_time
  })
}
