test "the layout is the size, the CRC-32 and the contents" {
  expect wrap("123456789")
    == concat([[9, 0, 0, 0, 0, 0, 0, 0, 0x26, 0x39, 0xf4, 0xcb], "123456789"])
}

test "what's wrapped comes back, and nothing shorter or longer does" (
  contents: List<u8>,
  extra: u8,
) {
  envelope = wrap(contents)
  expect unwrap(envelope) == contents[..]
  expect unwrap(envelope + [extra]) is none
  for size in 0..envelope.size { expect unwrap(envelope[..size]) is none }
}
