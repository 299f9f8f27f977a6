test "a code that isn't blank has a standard spelling, whatever it's made of" {
  text = "{Char(u8(each(0..256)))}"
  if Code.of(text) is some(code) {
    expect standard_code(standard_code(code)) == standard_code(code)
  }
}
