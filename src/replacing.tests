// Tests of a folder that's replaced under a worker, on the real main and a simulated machine.
import file_details
import io
import server/scenarios { CommandResult, becomes_true, main_host, run_command, start_command }
import ./scenes { search, small_batches, small_rows, with_tool, work }

with scenarios

const replaced = "telemerge: \"d\": this is no longer the folder that the worker started on\n"

fn by_hand(change: fn() fails io.Error) {
  main_host().run_function(() => change() catch e { panic("{e}") })
}

// Either way, the first folder ends up as `old`.
type Switch = link | move

fn Switch.prepare(self) {
  if self is :move { return }
  by_hand(() => {
    io.make_folders("old")
    file_details.make_symlink("old", "d")
  })
}

fn copy_to_new() {
  by_hand(() => {
    io.make_folders("new")
    for name in io.list_names("d") { io.save("new/{name}", io.read("d/{name}")) }
  })
}

// Makes d lead to what was in `new`.
fn Switch.carry_out(self) {
  by_hand(() => match self {
    :link => {
      io.remove("d")
      file_details.make_symlink("new", "d")
    }
    :move => {
      io.rename("d", "old")
      io.rename("new", "d")
    }
  })
}

test "a batch that a second worker saved in the replacement isn't lost to the first" {
  with_tool(() => {
    switch = each(Switch.all)
    switch.prepare()
    first = start_command("work d")
    first.type_text(small_batches(1, 1))
    expect becomes_true(1m, () => first.stdout().contains("saved 1"))
    copy_to_new()
    switch.carry_out()
    expect work(small_batches(2, 2)) == CommandResult { stdout: "ready 1\nsaved 2\n" }

    first.type_text(small_batches(3, 3))
    expect first.wait_for_exit(1m) == 3
    expect first.stdout() == "ready 0\nsaved 1\n" and first.stderr() == replaced
    expect search() == small_rows(1, 2) and run_command("search old").stdout == small_rows(1, 1)
  })
}

test "a replacement that's a batch behind still opens" {
  with_tool(() => {
    switch = each(Switch.all)
    switch.prepare()
    worker = start_command("work d")
    worker.type_text(small_batches(1, 1))
    expect becomes_true(1m, () => worker.stdout().contains("saved 1"))
    copy_to_new()
    worker.type_text(small_batches(2, 2))
    expect becomes_true(1m, () => worker.stdout().contains("saved 2"))
    switch.carry_out()

    // A batch that would be refused is work too.
    worker.type_text(each(small_batches(3, 3), small_batches(2, 2)))
    expect worker.wait_for_exit(1m) == 3
    expect worker.stdout() == "ready 0\nsaved 1\nsaved 2\n" and worker.stderr() == replaced
    expect work(small_batches(2, 3)) == CommandResult { stdout: "ready 1\nsaved 2\nsaved 3\n" }
    expect search() == small_rows(1, 3)
  })
}
