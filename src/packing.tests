expect pack([], 500) == []

test "short cards pile up beside a tall one, even after a wide one" {
  short = Extent { width: 150, height: 100 }
  cards = [Extent { width: 300, height: 238 }, Extent { width: 450, height: 50 }, short, short]
  expect pack(cards, 500) == [
    Rect { x: 0, y: 0, width: 316, height: 238 },
    Rect { x: 0, y: 256, width: 500, height: 50 },
    Rect { x: 334, y: 0, width: 166, height: 110 },
    Rect { x: 334, y: 128, width: 166, height: 110 },
  ]
}

type Length = Int where 1 <= it <= 500

test "every card gets enough room, inside the column and clear of the others" (
  sizes: List<(Length, Length)>,
) {
  cards = sizes.map(((width, height)) => Extent { width, height })
  frames = pack(cards, 500)
  expect frames.size == cards.size
  for id, frame in frames {
    expect frame.width >= cards[id].width and frame.height >= cards[id].height
    expect frame.x >= 0 and frame.y >= 0 and frame.right() <= 500
    expect not frames[..id].any(other => other.overlaps(frame))
  }
}
