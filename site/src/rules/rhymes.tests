import ./turn { line_beats, rhyme_lines }

test "every rhyme has words for each beat of a turn" {
  for rhyme in Rhyme.all {
    expect rhyme.lines().size == rhyme_lines
    for line in rhyme.lines() {
      expect line.size == line_beats and not line.any(words => words.is_blank())
    }
  }
}

expect Rhyme.goat.lines()[1] == ["Burped a", "button,", "bought a", "boat,"]
