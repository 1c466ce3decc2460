// Tests of a folder that's replaced under a worker, on the real main and a simulated machine.
import file_details
import io
import sim
import server/scenarios { CommandResult, becomes_true, main_host, run_command, start_command }
import ./scenes { batch, delete, search, small_batches, small_rows, with_tool, work }

with scenarios

const replaced = "telemerge: \"d\": this is no longer the folder that the worker started on\n"

fn by_hand(change: fn() fails io.Error) {
  main_host().run_function(() => change() catch e { panic("{e}") })
}

// Either way, the first folder ends up as `old`.
type Switch = link | move

fn Switch.prepare(self) {
  if self is :move { return }
  by_hand(() => {
    io.make_folders("old")
    file_details.make_symlink("old", "d")
  })
}

fn copy_to_new() {
  by_hand(() => {
    io.make_folders("new")
    for name in io.list_names("d") { io.save("new/{name}", io.read("d/{name}")) }
  })
}

// Makes d lead to what was in `new`.
fn Switch.carry_out(self) {
  by_hand(() => match self {
    :link => {
      io.remove("d")
      file_details.make_symlink("new", "d")
    }
    :move => {
      io.rename("d", "old")
      io.rename("new", "d")
    }
  })
}

test "a batch that a second worker saved in the replacement isn't lost to the first" {
  with_tool(() => {
    switch = each(Switch.all)
    switch.prepare()
    first = start_command("work d")
    first.type_text(small_batches(1, 1))
    expect becomes_true(1m, () => first.stdout().contains("saved 1"))
    copy_to_new()
    switch.carry_out()
    expect work(small_batches(2, 2)) == CommandResult { stdout: "ready 1\nsaved 2\n" }

    first.type_text(small_batches(3, 3))
    expect first.wait_for_exit(1m) == 3
    expect first.stdout() == "ready 0\nsaved 1\n" and first.stderr() == replaced
    expect search() == small_rows(1, 2) and run_command("search old").stdout == small_rows(1, 1)
  })
}

test "a replacement that's a batch behind still opens" {
  with_tool(() => {
    switch = each(Switch.all)
    switch.prepare()
    worker = start_command("work d")
    worker.type_text(small_batches(1, 1))
    expect becomes_true(1m, () => worker.stdout().contains("saved 1"))
    copy_to_new()
    worker.type_text(small_batches(2, 2))
    expect becomes_true(1m, () => worker.stdout().contains("saved 2"))
    switch.carry_out()

    // A batch that would be refused is work too.
    worker.type_text(each(small_batches(3, 3), small_batches(2, 2)))
    expect worker.wait_for_exit(1m) == 3
    expect worker.stdout() == "ready 0\nsaved 1\nsaved 2\n" and worker.stderr() == replaced
    expect work(small_batches(2, 3)) == CommandResult { stdout: "ready 1\nsaved 2\nsaved 3\n" }
    expect search() == small_rows(1, 3)
  })
}

fn contents_of(folder: Path) -> List<(Text, List<u8>)> {
  main_host().run_function(() => {
    io.list_names(folder).map(name => (copy name, io.read("{folder}/{name}"))) catch e {
      panic("{e}")
    }
  })
}

test "wherever its folder is replaced, a worker keeps to one folder, and no saved batch is lost" {
  set_time_limit(120s)
  with_tool(() => {
    switch = each(Switch.all)
    switch.prepare()
    _ = work(small_batches(1, 3))

    // This saves, merges, rewrites, drops and removes files.
    input = small_batches(4, 4) + batch(5, delete("az", 1, 2)) + batch(6, delete("*", 0, 9))
    operation = each(1..=500)
    (result, copied) = sim.pause_at_file_operation(
      operation,
      1m,
      () => work(input),
      _ => {
        copy_to_new()
        switch.carry_out()
        contents_of("d")
      },
    )

    if operation == 500 { expect copied is none }  // So no operation was left out.
    replacement = copied else return
    if contents_of("d") == replacement {
      expect (result.exit_code, result.stderr) == (3, replaced)
        or (result.exit_code == 0 and result.stdout.ends_with("saved 6\n"))
    } else {
      // It hadn't opened the folder yet, so the replacement is the one that it started on.
      expect contents_of("old") == replacement and result.exit_code == 0
    }

    next = work("")
    expect next.exit_code == 0 and next.stderr == ""
    last = next.stdout.trim().trim_prefix("ready ").to_int() else panic("it says where to go on")
    expect not result.stdout.contains("saved {last + 1}")
    expect search() == [small_rows(1, 3), small_rows(1, 4), small_rows(2, 4), ""][last - 3]
  })
}

test "a list that's a link to another file in the folder is saved there" {
  with_tool(() => {
    _ = work(small_batches(1, 1))
    by_hand(() => {
      io.rename("d/files.json", "d/restored.json")
      file_details.make_symlink("restored.json", "d/files.json")
    })

    expect work(small_batches(2, 2)).exit_code == 0 and search() == small_rows(1, 2)
  })
}
