import ./helpers { Style, sample }

test "a text of any length is counted, whatever is left after its whole vectors" {
  style = each(Style.all)
  for size in 0..200 {
    text = sample(style, size)
    expect Counts.of(text)
      == Counts { bytes: size, chars: text.char_count(), breaks: text.count("\n") }
  }
}
