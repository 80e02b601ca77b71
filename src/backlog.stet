// The bytes that one stage has written and the next stage's pipe hasn't yet had room for.

// The first `start` bytes have been sent. They're dropped in bulk, so that a send doesn't have to
// move everything behind it.
pub type Backlog { bytes: List<u8> = [], start: Size = 0 } where start <= bytes.size

pub fn Backlog.new(take bytes: List<u8> = []) -> Backlog { Backlog { bytes } }

pub fn Backlog.waiting(self) -> [u8] { @bytes[@start..] }

pub fn Backlog.add(edit self, more: [u8]) {
  claim @waiting() == (old self).waiting() + more

  @bytes.extend(more)
}

pub fn Backlog.remove_first(edit self, count: Size) {
  require count <= @waiting().size

  claim @waiting() == (old self).waiting()[count..]

  sent = @start + count
  if sent < @bytes.size - sent {
    @start = sent
  } else {
    @start = 0
    @bytes.remove_range(0, sent)
  }
}

test "bytes come out in the order that they went in" {
  var backlog = Backlog.new()
  backlog.add("abcdef")
  backlog.remove_first(1)
  backlog.add("gh")
  expect backlog.waiting() == "bcdefgh".bytes

  backlog.remove_first(5)
  expect backlog.waiting() == "gh".bytes and backlog.bytes.size == 2
}
