import file_details
import system { FakeDisk }

with Fs, Disk, FileInfo, FileControl = FakeDisk.new()

test "only folders that are named as drain names its runs count" {
  for name in [
    "0002", "9999", "10000", "0000", "7", "00007", "010000", "+007", "0003.old", "leg-1",
  ] {
    io.make_folders("runs/{name}")
  }

  io.save("runs/0004", "a file")
  file_details.make_symlink("leg-1", "runs/0005")
  file_details.make_symlink("nowhere", "runs/0006")
  expect run_numbers("runs").sorted() == [2, 9999, 10_000]
}
