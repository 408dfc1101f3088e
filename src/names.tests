// These are written out from Unicode's lists, to check the library that the code and the law share.
fn is_listed_as_invisible(code: Int) -> Bool {
  is_white_space = code is 0x9..=0xd | 0x20 | 0x85 | 0xa0 | 0x1680 | 0x2000..=0x200a | 0x2028
    | 0x2029 | 0x202f | 0x205f | 0x3000
  is_control = code is 0x0..=0x1f | 0x7f..=0x9f
  is_default_ignorable = code is 0xad | 0x34f | 0x61c | 0x115f | 0x1160 | 0x17b4 | 0x17b5
    | 0x180b..=0x180f | 0x200b..=0x200f | 0x202a..=0x202e | 0x2060..=0x206f | 0x3164
    | 0xfe00..=0xfe0f | 0xfeff | 0xffa0 | 0xfff0..=0xfff8 | 0x1bca0..=0x1bca3 | 0x1d173..=0x1d17a
    | 0xe0000..=0xe0fff
  is_white_space or is_control or is_default_ignorable
}

test "of all characters, just the invisible ones are blank" {
  for code in 0..=0x10ffff {
    c = Char.of(u32(code)) else continue
    expect (code, is_blank("{c}")) == (code, is_listed_as_invisible(code))
  }
}
