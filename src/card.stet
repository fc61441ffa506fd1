// One ring or chain on the notice: a heading, and its diagram with the names filled in.
import markup
import ./diagram { Diagram, Parts }
import ./geometry { Extent, Rect }
import ./lettering { Paragraph, Style }
import ./roster { Roster, ShiftId }
import ./svg { Paint }
import ./swaps { Swap }
import ./wording

const padding = 20
const heading_height = 34
const least_width = 260

// Names wrap at these widths.
const stop_text_width = 150
const tag_text_width = 140

// Cards take these colors in turn. Green and gray are kept for the ends of chains.
table Hue | strong: Str | pale: Str {
  teal    | "#0b6e78"   | "#e0f2f3"
  rust    | "#b04a17"   | "#fcebe0"
  blue    | "#2c56a8"   | "#e6edfa"
  plum    | "#8a3077"   | "#f7e7f3"
  ochre   | "#87610a"   | "#faf1d8"
}

type Role = traded | emptied | vacant

// The box for a place: its shift, its time, and whose it is.
type Stop { shift: Paragraph, when: Paragraph?, note: Paragraph, role: Role }

pub type Card {
  title: Text,
  caption: Text,
  hue: Hue,
  stops: List<Stop>,
  names: List<Paragraph>,
  diagram: Diagram,
}

fn stops_of(roster: Roster, swap: Swap) -> List<Stop> {
  count = swap.moves.size
  first = if swap.is_ring() {
    new_stop(roster, swap.first_shift(), wording.place_taken(roster, swap, count - 1), :traded)
  } else {
    new_stop(roster, swap.first_shift(), "place left empty", :emptied)
  }

  var stops: List<Stop> = [first]
  for at, move in swap.moves {
    is_last = at == count - 1
    if is_last and swap.is_ring() { break }
    role: Role = if is_last { :vacant } else { :traded }
    stops.push(new_stop(roster, move.to, wording.place_taken(roster, swap, at), role))
  }

  stops
}

fn new_stop(roster: Roster, shift: ShiftId, note: Str, role: Role) -> Stop {
  Stop {
    shift: Style.name.wrap(roster.shifts[shift].name, stop_text_width),
    when: roster.shifts[shift].when.map(when => Style.note.wrap(when.text(), stop_text_width)),
    note: Style.note.wrap(note, stop_text_width),
    role,
  }
}

fn Stop.text_width(self) -> Int { max(@shift.width, max(@when?.width else 0, @note.width)) }
fn Stop.text_height(self) -> Int { @shift.height() + (@when?.height() else 0) + @note.height() }

// The size that holds any of the stops.
fn stop_size(stops: [Stop]) -> Extent {
  var size = Extent { width: 0, height: 0 }
  for stop in stops {
    size.width = max(size.width, stop.text_width() + 24)
    size.height = max(size.height, stop.text_height() + 18)
  }

  size
}

pub fn Card.new(roster: Roster, swap: Swap, position: Size, max_width: Int) -> Card {
  stops = stops_of(roster, swap)
  names =
    swap.moves.map(move => Style.name.wrap(roster.volunteers[move.volunteer].name, tag_text_width))
  tags = names.map(name => Extent { width: name.width + 24, height: name.height() + 10 })
  parts = Parts { stop: stop_size(stops), tags, is_ring: swap.is_ring() }
  Card {
    title: wording.swap_title(swap, position),
    caption: Set.of(swap.moves.map(move => move.volunteer)).size.with_noun("person", "people"),
    hue: Hue.all[position % Hue.all.size],
    stops,
    names,
    diagram: diagram.lay_out(parts, max_width - 2 * padding),
  }
}

// The least room that the card needs.
pub fn Card.size(self) -> Extent {
  drawing = @diagram.bounds()
  Extent {
    width: max(drawing.width + 2 * padding, least_width),
    height: drawing.height + heading_height + 2 * padding,
  }
}

fn Stop.draw(self, rect: Rect, hue: Hue) -> Html {
  paint = match @role {
    :traded => Paint { fill: hue.pale, outline: hue.strong }
    :emptied => Paint { fill: svg.white, outline: "#7d858c", is_dashed: true }
    :vacant => Paint { fill: "#e5f5e0", outline: "#2f7d32", is_dashed: true }
  }

  x = rect.x + rect.width / 2
  var top = rect.y + (rect.height - @text_height()) / 2
  var parts: List<Html> = [svg.box(rect, 8, paint), svg.text(@shift, x, top, svg.ink, :middle)]
  top += @shift.height()
  if @when is some(when) {
    parts.push(svg.text(when, x, top, svg.ink, :middle))
    top += when.height()
  }

  parts.push(svg.text(@note, x, top, svg.faint_ink, :middle))
  Html.join(parts)
}

fn Card.draw_diagram(self) -> List<Html> {
  var parts = List<Html>()
  for at, rect in @diagram.stops { parts.push(@stops[at].draw(rect, @hue)) }
  for at, arrow in @diagram.arrows {
    tag = arrow.tag
    parts.push(svg.arrow(arrow.path, @hue.strong))
    parts.push(svg.box(tag, 14, Paint { fill: @hue.strong }))
    parts.push(svg.text(@names[at], tag.x + tag.width / 2, tag.y + 4, svg.white, :middle))
  }

  parts
}

// The diagram is centered in whatever room the frame has below the heading.
pub fn Card.draw(self, frame: Rect) -> Html {
  drawing = @diagram.bounds()
  x = frame.x + (frame.width - drawing.width) / 2
  y = frame.y + (frame.height + heading_height - drawing.height) / 2
  title = Style.heading.wrap(@title, frame.width)
  caption = Style.body.wrap(@caption, frame.width)
  Html.join([
    svg.box(frame, 12, Paint { fill: svg.white, outline: "#e2dccf" }),
    svg.text(title, frame.x + padding, frame.y + 14, @hue.strong),
    svg.text(caption, frame.x + padding + title.width + 10, frame.y + 19, svg.faint_ink),
    svg.moved(x - drawing.x, y - drawing.y, @draw_diagram()),
  ])
}
