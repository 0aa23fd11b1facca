import unicode

fn is_accepted(reason: Str) -> Bool {
  json.try_decode<JustificationForm>(json.object().put("reason", reason).finish()) is not none
}

// This has every script that's in everyday use, and the invisible tags and variation selectors.
fn characters() -> List<Char> {
  var found = List<Char>()
  for code in 0..0x10000 {
    if Char.of(u32(code)) is some(c) { found.push(c) }
  }

  for code in 0xe0000..0xe0200 {
    if Char.of(u32(code)) is some(c) { found.push(c) }
  }

  found
}

test "a reason that's accepted shows something, and it may be in any script" {
  for c in characters() {
    is_visible = unicode.is_printable(c) and not unicode.is_default_ignorable(c) and c != ' '
    if not is_visible { expect not is_accepted("{c}") }
    if is_visible and unicode.is_letter(c) { expect is_accepted("{c}") }
  }
}

test "a reason that's accepted takes at most twice its size in a reply" {
  for c in characters() {
    reason = "a" + "{c}".repeat(9)
    if is_accepted(reason) { expect json.quote(reason).size <= 2 * reason.size + 2 }
  }
}
