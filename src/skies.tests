// These are written out from Unicode's tables, and share nothing with the code.
fn is_white(code: Int) -> Bool {
  code is 0x09..=0x0d | 0x20 | 0x85 | 0xa0 | 0x1680 | 0x2000..=0x200a
    or code is 0x2028 | 0x2029 | 0x202f | 0x205f | 0x3000
}

fn is_control(code: Int) -> Bool { code is 0x00..=0x1f | 0x7f..=0x9f }

fn check_name(name: Str) {
  codes = name.char_list().map(c => Int(c))
  decoded = json.try_decode<NewSky>(json.object().put("name", name).finish())
  if codes.size > 80 or codes.all(is_white) or codes.any(is_control) {
    expect decoded is none
  } else {
    expect decoded?.name == name
  }
}

test "each character is judged rightly, alone or anywhere in a new sky's name" {
  for code in 0..=0xffff {
    c = Char.of(u32(code)) else continue
    for name in ["{c}", " {c} ", "{c}a", "a{c}b", "a{c}"] { check_name(name) }
  }
}

test "any name is kept as it's sent, unless it's too long, blank or has a control" (name: Text) {
  check_name(name)
}
