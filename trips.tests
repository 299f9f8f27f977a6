test "a code that isn't blank has a standard spelling, whatever it's made of" {
  text = "{Char(u8(each(0..256)))}"
  if Code.of(text) is some(code) {
    expect standard_code(standard_code(code)) == standard_code(code)
  }
}

// This is Unicode's White_Space property, written out.
fn is_white_space(point: Int) -> Bool {
  point is 9..=13 | 0x20 | 0x85 | 0xa0 | 0x1680 | 0x2000..=0x200a | 0x2028 | 0x2029 | 0x202f
    | 0x205f | 0x3000
}

test "white space is ignored around a code, and no other character is" {
  for point in 0..=0xffff {
    pad = Char.of(u32(point)) else continue
    expect (standard_code("{pad}{pad}ba") == "BA") == is_white_space(point)
    expect (standard_code("ba{pad}{pad}") == "BA") == is_white_space(point)
    expect standard_code("b{pad}a").size == 2 + pad.utf8_size()
    if is_white_space(point) { expect Code.of("{pad} {pad}") is none }
  }
}
