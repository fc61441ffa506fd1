// The whole notice: a heading, the packed cards, and the panel beside them.
import markup
import ./card { Card }
import ./geometry { Extent, Rect }
import ./lettering { Style }
import ./packing
import ./panel { Panel }
import ./plan { Plan }
import ./svg { Paint }
import ./wording

const margin = 40
const cards_width = 1060
const content_width = cards_width + packing.gap + panel.width

const guide = "Find your name and follow its arrow, from the shift that you give up to the place "
  + "that you take. Each ring or chain needs all of its people, but doesn't depend on any other."

// Returns the heading, and where it ends.
fn heading(plan: Plan) -> (Html, Int) {
  title = Style.title.wrap(plan.roster.title, content_width)
  summary = Style.subtitle.wrap(wording.summary(plan), content_width)
  hint = Style.body.wrap(if plan.swaps.is_empty() { "" } else { guide }, content_width)

  summary_top = margin - 8 + title.height() + 4
  hint_top = summary_top + summary.height() + 8
  drawn = Html.join([
    svg.text(title, margin, margin - 8, svg.ink),
    svg.text(summary, margin, summary_top, svg.ink),
    svg.text(hint, margin, hint_top, svg.faint_ink),
  ])
  (drawn, hint_top + hint.height())
}

// Stands in for the cards when there are none.
fn no_swaps(height: Int) -> Html {
  frame = Rect { x: 0, y: 0, width: cards_width, height }
  message = Style.subtitle.wrap("Everyone keeps their shifts.", cards_width)
  Html.join([
    svg.box(frame, 12, Paint { fill: "none", outline: "#c9bfa8", is_dashed: true }),
    svg.text(message, cards_width / 2, (height - message.height()) / 2, svg.faint_ink, :middle),
  ])
}

pub fn draw(plan: Plan) -> Text {
  cards = List.filled_by(plan.swaps.size, at => Card(plan.roster, plan.swaps[at], at, cards_width))
  frames = packing.pack(cards.map(card => card.size()), cards_width)
  side = Panel(plan)
  height = max(frames.map(frame => frame.bottom()).max() else 0, side.height())

  var body = List.filled_by(cards.size, at => cards[at].draw(frames[at]))
  if cards.is_empty() { body.push(no_swaps(height)) }
  body.push(side.draw(cards_width + packing.gap))

  (head, head_bottom) = heading(plan)
  top = head_bottom + 24
  page = Extent { width: content_width + 2 * margin, height: top + height + margin }
  paper = svg.box(Rect { x: 0, y: 0, width: page.width, height: page.height }, 0, Paint {
    fill: "#faf7f0",
  })

  svg.document(plan.roster.title, page, [paper, head, svg.moved(margin, top, body)])
}
