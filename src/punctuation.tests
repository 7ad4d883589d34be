fn opened(key: Str) -> List<(Text, Size)> {
  openings(key).map(opening => (copy opening.text, opening.word_end))
}

expect opened("wasi") == [("wasi", 4)] and opened("¿?") == [("¿?", 3)]
expect opened("¿ a,b?") == [("a,b?", 3), (" a,b?", 4), ("¿ a,b?", 6)]

test "just the listed marks, and spaces, are dropped from each end of a word" {
  listed = `. , ; : ! ? ¡ ¿ … ( ) [ ] « » " “ ” — –`.char_list()
  for code in 0..0x2_0000 {
    letter = Char.of(u32(code)) else continue
    key = "{letter}a{letter}"
    expect word_alone(key) == if listed.has(letter) { "a" } else { key[..] }
    expect can_leave(key, "a") == listed.has(letter)
  }
}
