// Tells which files are only in memory. A sync succeeds on those, and keeps nothing.
import file_details
import io
import system

const memory_kinds: List<Text> = ["tmpfs", "ramfs", "devtmpfs", "rootfs"]

// Where there's no /proc, nothing is known to be in memory.
pub fn is_in_memory(file: system.OpenFile) -> Bool {
  metadata = file_details.metadata_of(file)
  listing = io.read("/proc/self/mountinfo") catch io.Error { reason: :missing, .. } { [] }
  listing.split('\n').any(line => memory_device(line) == metadata.device)
}

// Returns the device that a line of mountinfo describes, if its file system is in memory. Those all
// have the major number 0.
fn memory_device(line: [u8]) -> Int? {
  (mount, file_system) = line.cut_bytes(" - ")
  (kind, _) = (try file_system).cut(' ')
  if not memory_kinds.any(name => name.bytes == kind) { return none }

  numbers = try mount.split(' ').get(2)
  minor = try (try numbers.strip_prefix("0:")).to_int()

  // Linux packs the major number in between the minor's low byte and the rest of it.
  (minor & 0xff) | ((minor >> 8) << 20)
}

expect memory_device("26 25 0:23 / /dev/shm rw,nosuid shared:3 - tmpfs tmpfs rw") == 23
expect memory_device("26 25 0:300 / /scratch rw - ramfs none rw") == 1_048_620
expect memory_device(each("", "30 1 0:31 / /tmpfs rw - btrfs tmpfs rw")) is none
