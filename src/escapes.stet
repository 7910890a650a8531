// How names are written in reports and records.
import codec
import system

// Whoever made the tree chose its names, so a name mustn't be able to forge a line or a field.
pub fn escaped(text: Str) -> Text {
  var safe = ""
  for char in text.chars {
    raw = system.raw_name_bytes("{char}")
    if char.is_unsafe_to_print() or char is '\\' | '\n' | '\t' or raw.size != char.utf8_size() {
      for byte in raw { safe.add("\\x{byte.hex(2)}") }
    } else {
      safe.push_char(char)
    }
  }

  safe
}

// Undoes `escaped`. Returns none if a backslash doesn't begin an escape.
pub fn unescaped(text: Str) -> Text? {
  var raw = List<u8>(), rest = text.bytes
  while rest.cut('\\') is (plain, some(escape)) {
    code = try escape.strip_prefix("x")
    raw.extend(plain)
    raw.append(try codec.from_hex(try code.slice(0, 2)))
    rest = code[2..]
  }

  raw.extend(rest)
  system.decode_file_name(raw)
}

test escaped {
  "naïve name"  => "naïve name"
  "a\ndone: \\" => "a\\x0adone: \\x5c"
}

expect escaped(system.decode_file_name([0xff, 0x1b])) == "\\xff\\x1b"
expect unescaped(each("\\", "a\\n", "\\x0", "\\xzz")) is none

test "any name can be read back, and stays in its field" (raw: List<u8>, valid: Text) {
  name = system.decode_file_name(concat([raw, valid, raw]))
  expect unescaped(escaped(name)) == name
  expect escaped(name).bytes.all(byte => byte >= ' ')
}
