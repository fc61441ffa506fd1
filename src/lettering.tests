expect regular_widths.size == 95 and bold_widths.size == 95
expect Style.name.wrap("Ann", 100) == Paragraph { style: :name, lines: ["Ann"], width: 30 }
expect Style.name.width_of("Zoë") == Style.name.width_of("Zoe")

test "wraps at spaces, then at hyphens, and then between letters" {
  expect Style.name.wrap("Sat morning pantry", 100).lines == ["Sat morning", "pantry"]
  expect Style.name.wrap("Okonkwo-Baptiste", 100).lines == ["Okonkwo-", "Baptiste"]
  expect Style.name.wrap("WWWWWWWWWW", 100).lines == ["WWWWWWW", "WWW"]
  expect Style.name.wrap("山田太郎山田太郎", 100).lines == ["山田太郎山", "田太郎"]
}

test "emoji that are joined into one letter don't overflow a line" {
  expect Style.name.wrap("👩\u{200d}".repeat(80), 100).width <= 100
}

// Chromium draws each of these 18.7 pixels wide in Noto Color Emoji.
test "an emoji has its full width, however it's made up" {
  emoji = each("😀", "❤\u{fe0f}", "☀\u{fe0f}", "1\u{fe0f}\u{20e3}", "👍🏽", "🇺🇦")
  expect Style.name.width_of(emoji) >= 18.7
}

table Fragment | text: Str {
  space        | " "
  hyphen       | "-"
  narrow       | "ill"
  wide         | "WMW"
  accented     | "e\u{301}"
  ideographs   | "山田"
  joined       | "👩\u{200d}"
}

test "no letter is lost, and no line is too wide" (fragments: List<Fragment>, style: Style) {
  text = fragments.map(fragment => fragment.text).join("")
  paragraph = style.wrap(text, 80)
  expect paragraph.lines.join("").replace(" ", "") == text.replace(" ", "")
  expect paragraph.width <= 80
}

// Chromium draws this line 700.9 and 785.5 pixels wide in Liberation Sans, without kerning.
test "widths agree with a browser's" {
  characters = List.filled_by(94, at => "{Char(u8(33 + at))}").join("")
  line = characters[..40] + " " + characters[40..]
  expect Style.body.wrap(line, 1000).width == 701
  expect Style.name.wrap(line, 1000).width == 786
}
