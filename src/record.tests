import random
import ./sketch { file_numbered, tree_of }
import ./tangles

// File 1 is plain, 2 has attributes, and 3 is a device.
const digests = Fingerprints {
  digests: Map.of_pairs([
    (file_numbered(1), Digest.regular([0x11; 32], none)),
    (file_numbered(2), Digest.regular([0xab; 32], [0xcd; 32])),
    (file_numbered(3), Digest.special(:char_device, 1, 3)),
  ]),
}

fn sample() -> Text {
  var staged = tree_of("null = 3, bin/b = 2, bin/a = 1, bin.old/, bin0/")
  staged.put("/bin\t\n", :link("a\tb\\"))
  text_of(staged, digests)
}

fn sealed(lines: Str) -> Text { "{first_line}{lines}{last_line("{first_line}{lines}")}" }

test "each kind of entry has its line, and the lines are sorted" {
  expect sample() == sealed("""
    /bin\tfolder
    /bin.old\tfolder
    /bin/a\tfile\t{"11".repeat(32)}\t0755\t0\t0\t-
    /bin/b\tfile\t{"ab".repeat(32)}\t0755\t0\t0\t{"cd".repeat(32)}
    /bin0\tfolder
    /bin\\x09\\x0a\tlink\ta\\x09b\\x5c
    /null\tspecial\tchar_device\t0755\t0\t0\t1\t3

    """)
  expect sample().lines().is_sorted()
}

fn expect_read_back(text: Str) {
  record = parse(text) else panic("refused: {text}")
  expect text_of(record.tree, record.prints) == text
}

test "a record reads back as it was written" (seed: u64) {
  var rng = random.new(seed)
  expect_read_back(sample())
  expect_read_back(text_of(Tree.new(), digests))
  expect_read_back(text_of(tangles.random_run_time_tree(edit rng), digests))
}

test "a record isn't whole if it's cut short, or has lost or changed a byte" {
  bytes = sample().into_bytes()
  for at in 0..bytes.size {
    expect parse(bytes[..at]) is none
    expect parse(concat([bytes[..at], bytes[at + 1..]])) is none
    expect parse(concat([bytes[..at], [bytes[at] ^ 1], bytes[at + 1..]])) is none
  }
}

test "a record isn't whole if it has lost or gained a line" {
  text = sample()
  for line in text.lines() { expect parse(text.replace("{line}\n", "")) is none }
  expect parse(text + each("\n", "/z\tfolder\n", sample())) is none
}

test "lines that describe no tree are refused, even with the right last line" {
  expect parse(sealed("/a\tfolder\n")) is not none
  lines = each(
    "a\tfolder",
    "/\tfolder",
    "/..\tfolder",
    "/a/b\tfolder",
    "/a\tlink\tb\n/a/b\tfolder",
    "/a\tfolder\n/a\tfolder",
    "/a",
    "/a\tfile\t11\t0755\t0\t0\t-",
    "/a\tspecial\tdoor\t0755\t0\t0\t0\t0",
  )
  expect parse(sealed("{lines}\n")) is none
}

test "nothing else is a record" (bytes: List<u8>) { expect parse(bytes) is none }
