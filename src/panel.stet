// The side panel, which lists the unmet requests.
import markup
import ./geometry { Rect }
import ./lettering { Paragraph, Style }
import ./plan { Plan }
import ./svg { Paint }
import ./unmet
import ./wording

pub const width = 320
const padding = 20
const text_width = width - 2 * padding

type PlacedParagraph { paragraph: Paragraph, top: Int, color: Text }

// Positions are measured from the panel's top.
pub type Panel {
  paragraphs: List<PlacedParagraph> = [],
  dividers: List<Int> = [],
  bottom: Int = 14,
}

fn Panel.write(edit self, text: Str, style: Style, color: Str) {
  paragraph = style.wrap(text, text_width)
  @paragraphs.push(PlacedParagraph { paragraph, top: @bottom, color })
  @bottom += paragraph.height() + 3
}

fn Panel.divide(edit self) {
  @dividers.push(@bottom + 9)
  @bottom += 20
}

pub fn Panel.new(plan: Plan) -> Panel {
  var panel = Panel {}
  panel.write("Unmet requests", :heading, svg.ink)

  requests = unmet.requests(plan)
  remark = if requests.is_empty() {
    "There are none."
  } else {
    "Please still come to these shifts."
  }

  panel.write(remark, :body, svg.faint_ink)
  for request in requests {
    panel.divide()
    panel.write(plan.roster.volunteers[request.volunteer].name, :name, svg.ink)
    panel.write("keeps {wording.kept_shifts(plan.roster, request)}", :body, svg.ink)
    for reason in wording.reasons(plan.roster, request) {
      panel.write(reason, :note, svg.faint_ink)
    }
  }

  panel
}

pub fn Panel.height(self) -> Int { @bottom + padding }

pub fn Panel.draw(self, left: Int) -> Html {
  frame = Rect { x: left, y: 0, width, height: @height() }
  x = left + padding
  var parts: List<Html> = [svg.box(frame, 12, Paint { fill: "#efe8d8" })]
  for top in @dividers {
    line = Rect { x, y: top, width: text_width, height: 1 }
    parts.push(svg.box(line, 0, Paint { fill: "#d3c9b2" }))
  }

  for placed in @paragraphs {
    parts.push(svg.text(placed.paragraph, x, placed.top, placed.color))
  }

  Html.join(parts)
}
