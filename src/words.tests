fn expect_one_key(word: Str) {
  for same in [unicode.fold_simple(word), unicode.nfd(word), unicode.nfc(word), key(word)] {
    expect key(same) == key(word)
  }
}

// Later planes have no cases, and nothing but ideographs has two encodings there.
test "no character's case or encoding changes a word's key" {
  for code in 0..0x2_0000 {
    letter = Char.of(u32(code)) else continue
    expect_one_key("t{letter}a")
  }
}

test "just the listed invisible characters are left out of a key" {
  for code in 0..0x2_0000 {
    letter = Char.of(u32(code)) else continue
    expect (key("t{letter}a") == "ta") == (code is 0xad | 0x200b..=0x200f | 0x2060 | 0xfeff)
  }
}
