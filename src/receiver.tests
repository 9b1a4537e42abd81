fn first(text: Str, take extensions: List<Extension> = []) -> Segment {
  Segment { is_start: true, is_end: false, transfer: 7, extensions, bytes: copy text.bytes }
}

fn last(text: Str, transfer: u64 = 7) -> Segment {
  Segment { is_start: false, is_end: true, transfer, bytes: copy text.bytes }
}

fn promise(size: u64) -> Extension {
  Extension { is_critical: true, kind: 1, value: concat([size.be_bytes()]) }
}

test "segments are joined, and the transfer dates from the first" {
  var receiver = Receiver(4)
  expect receiver.add(first("ab", [promise(4)]), 10, false) == :partial(2)
  expect receiver.add(last("xy", 8), 20, false) == :unexpected
  expect receiver.add(last("cd"), 30, true) is :complete(whole)
    and whole.bytes == "abcd"
    and whole.began == 10
  expect receiver.add(last("cd"), 40, false) == :unexpected
}

test "the rest of a refused transfer is refused too, and the next one starts afresh" {
  var receiver = Receiver(4)
  expect receiver.add(first("abcde"), 0, false) == :refused(:no_resources)
  expect receiver.add(last("f"), 0, false) == :refused(:no_resources)
  expect receiver.add(first("a"), 0, false) == :partial(1)
}

test "a transfer has to be as long as it promised" {
  var receiver = Receiver(9)
  expect receiver.add(first("ab", [promise(each(3, 5))]), 0, false) == :partial(2)
  expect receiver.add(last("cd"), 0, false) == :refused(:not_acceptable)
}

test "a transfer can be refused at its first segment" {
  var receiver = Receiver(9)
  unknown = Extension { is_critical: true, kind: 50, value: [] }
  expect receiver.add(first("", [promise(10)]), 0, false) == :refused(:no_resources)
  expect receiver.add(first("", [unknown]), 0, false) == :refused(:extension_failure)
  expect receiver.add(first(""), 0, true) == :refused(:session_terminating)
  expect receiver.add(first("", [Extension { ..unknown, is_critical: false }]), 0, false)
    == :partial(0)
}
