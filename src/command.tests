import ./fixtures { small_club }

test "only a blank line carries on, and nothing is done without a verb" {
  words: List<Text> = fillers + ["", " \t", "pau", "3"]
  line = "{each(words)} {each(words)}"
  if line.is_blank() {
    expect parse(line, small_club()) == :call(:carry_on)
  } else {
    expect parse(line, small_club()) fails Refusal { .. }
  }
}
