// Copies short runs of bytes. A general routine branches on the size, and in a message that's as
// good as random, so this does a fixed amount of work instead.

// Copies any number of bytes, and touches nothing beyond either slice. It's quickest for 4 to 64.
pub inline fn copy_bytes(edit to: [u8], from: [u8]) {
  require to.size == from.size

  claim to == from

  if 16 <= from.size <= 64 {
    copy_overlapping<16>(edit to, from)
  } else if 4 <= from.size < 16 {
    copy_overlapping<4>(edit to, from)
  } else {
    to.copy_from(from)
  }
}

// Covers a run with four moves of `width` bytes, which overlap unless it's as long as all four.
inline fn copy_overlapping<width>(edit to: [u8], from: [u8]) {
  require to.size == from.size, width <= from.size <= 4 * width

  last = from.size - width
  second = min(width, last)
  third = last - second
  to[..width].copy_from(from[..width])
  to[second..second + width].copy_from(from[second..second + width])
  to[third..third + width].copy_from(from[third..third + width])
  to[last..last + width].copy_from(from[last..last + width])
}
