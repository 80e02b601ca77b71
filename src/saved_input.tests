import file_details
import system { FakeDisk }

with Fs, Disk, FileInfo, FileControl = FakeDisk.new()

test "a resume follows links and skips folders, and clearing out does the opposite" {
  io.make_folders("run/leg-1")
  io.save("run/plain.undelivered", "1\n")
  io.save("run/empty.undelivered", "")
  io.save("run/leg-1/nested.undelivered", "2\n")
  io.save("run/elsewhere", "3\n")
  file_details.make_symlink("elsewhere", "run/linked.undelivered")

  run = io.Folder.open_to_read("run")
  saved = read_to_resume(run, "run")
  expect saved.keys().sorted() == ["linked", "plain"] and saved["linked"] == "3\n".bytes
  expect names_at_stake(run).sorted() == ["leg-1/nested.undelivered", "plain.undelivered"]
}
