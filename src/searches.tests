// Tests of what a search prints, and when it fails, on the real main and a simulated machine.
import server/scenarios { remove_file, run_command, write_file }
import ./scenes { batch, delete, failure, minute, reading, row, search, with_tool, work }

with scenarios

test "a search sees late readings, corrections and deletions" {
  with_tool(() => {
    _ = work(batch(1, reading("el", 5, 1) + reading("az", 5, 2) + reading("az", 7, 3)))
    _ = work(batch(2, reading("az", 1, 4) + reading("az", 5, 5)))
    expect search() == row("az", 1, 4) + row("az", 5, 5) + row("az", 7, 3) + row("el", 5, 1)
    expect search("--sensor az --from {minute(5)} --until {minute(7)}") == row("az", 5, 5)

    // The value that was corrected doesn't show through.
    _ = work(batch(3, delete("az", 5, 7)))
    expect search("--from {minute(2)}") == row("az", 7, 3) + row("el", 5, 1)

    // Nor does sending the batch again bring it back.
    expect work(batch(2, reading("az", 5, 5))).exit_code == 1
    _ = work(batch(4, delete("*", 0, 6) + reading("az", 4, 6)))
    expect search() == row("az", 4, 6) + row("az", 7, 3)
  })
}

test "a search refuses what it can't answer in full" {
  with_tool(() => {
    expect run_command("search d") == failure(`"d/files.json": no such file or folder`)
    _ = work(batch(1, reading("az", 1, 1)))
    for options in ["--from noon", "--sensor 'az*'", "--from {minute(1)} --until {minute(1)}"] {
      expect run_command("search d {options}").exit_code == 2
    }

    write_file("d/00000001.readings", "noise")
    expect run_command("search d") == failure(`"d/00000001.readings": the file is damaged`)
    remove_file("d/00000001.readings")
    expect run_command("search d")
      == failure(`"d/00000001.readings": the file is listed, but it's missing`)
  })
}
