// Circus-sized letters.

const alphabet = "23456789DEVISCA! "

// One glyph for each letter of the alphabet, with bars between them.
const font: List<Text> = [
  "###.|###.|#..#|####|.###|####|.##.|.##.|###.|####|#...#|###|.###|.###|.##.|#|.",
  "...#|...#|#..#|#...|#...|...#|#..#|#..#|#..#|#...|#...#|.#.|#...|#...|#..#|#|.",
  ".##.|.##.|####|###.|###.|..#.|.##.|.###|#..#|###.|#...#|.#.|.##.|#...|####|#|.",
  "#...|...#|...#|...#|#..#|.#..|#..#|...#|#..#|#...|.#.#.|.#.|...#|#...|#..#|.|.",
  "####|###.|...#|###.|.##.|.#..|.##.|###.|###.|####|..#..|###|###.|.###|#..#|#|.",
]

// Returns rows of equal width, in which each dot of the font is `scale` columns wide.
pub fn large(text: Str, scale: Size) -> List<Text> {
  font.map(row => {
    glyphs = row.split('|').list()
    dots =
      text.bytes.map(letter => glyphs[alphabet.find(letter) else panic("the font has that letter")])
    dots.join(".").replace("#", "█".repeat(scale)).replace(".", " ".repeat(scale))
  })
}

expect large("4!", 1) == ["█  █ █", "█  █ █", "████ █", "   █  ", "   █ █"]
