test "every short size is copied exactly, and its neighbors are left alone" {
  size = each(0..=70)
  from = List.filled_by(size, n => u8(n + 1))
  var memory = List.filled(size + 2, u8(0xff))
  copy_bytes(edit memory[1..size + 1], from)
  expect memory == concat([[0xff], from, [0xff]])
}
