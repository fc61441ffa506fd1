// Packs cards into a column of a fixed width. The column is cut into rows and each row into
// stacks, so that short cards can pile up beside a tall one. Cards then stretch to leave no holes.
import ./geometry { Extent, Rect }

pub const gap = 18

// `cards` holds positions in the list that's being packed.
type Stack { cards: List<Size>, width: Int, height: Int }
type Row { stacks: List<Stack> }

fn Row.width(self) -> Int { @stacks.sum(stack => stack.width + gap) - gap }
fn Row.height(self) -> Int { @stacks.map(stack => stack.height).max() else 0 }

fn new_stack(id: Size, card: Extent) -> Stack {
  Stack { cards: [id], width: card.width, height: card.height }
}

// Returns false if the row has no room for the card.
fn Row.add(edit self, id: Size, card: Extent, full_width: Int) -> Bool {
  free_width = full_width - @width()
  row_height = @height()
  for edit stack in @stacks {
    if stack.height + gap + card.height <= row_height and card.width <= stack.width + free_width {
      stack.cards.push(id)
      stack.width = max(stack.width, card.width)
      stack.height += gap + card.height
      return true
    }
  }

  if gap + card.width > free_width { return false }
  @stacks.push(new_stack(id, card))
  true
}

fn add_to_first_fit(edit rows: List<Row>, id: Size, card: Extent, full_width: Int) {
  for edit row in rows {
    if row.add(id, card, full_width) { return }
  }

  rows.push(Row { stacks: [new_stack(id, card)] })
}

// One of `count` shares that add up to exactly `slack`.
fn share(slack: Int, count: Int, at: Int) -> Int { slack * (at + 1) / count - slack * at / count }

// Returns a frame for each card, which is at least as large as the card.
pub fn pack(cards: [Extent], full_width: Int) -> List<Rect> {
  require cards.all(card => card.width <= full_width)

  var rows = List<Row>()
  for id, card in cards { add_to_first_fit(edit rows, id, card, full_width) }

  var frames = List<(Size, Rect)>(), top = 0
  for row in rows {
    var x = 0
    for column, stack in row.stacks {
      width = stack.width + share(full_width - row.width(), row.stacks.size, column)
      var y = top
      for level, id in stack.cards {
        height = cards[id].height + share(row.height() - stack.height, stack.cards.size, level)
        frames.push((id, Rect { x, y, width, height }))
        y += height + gap
      }

      x += width + gap
    }

    top += row.height() + gap
  }

  frames.sorted_by(((id, _)) => id).map(((_, frame)) => frame)
}
