// The words on a picture, in pixels. Labels that would cover each other are made smaller, so
// that each stays by the thing that it names.
import markup
import unicode
import ./geometry { Axis, Point }

pub const font_size = 13
pub const char_width = 8
const smallest_percent = 5

// This is an estimate, since the font is the viewer's.
pub fn text_width(text: Str) -> Int { unicode.display_width(text) * char_width }

// The text runs along `axis`. `size` is what it takes at 100 percent.
pub type Label { at: Point, text: Text, axis: Axis, is_bold: Bool, size: Point, percent: Int = 100 }

pub fn Label.new(at: Point, text: Str, axis: Axis = :east_west, is_bold: Bool = false) -> Label {
  Label { at, text, axis, is_bold, size: Point.on(axis, text_width(text), font_size) }
}

pub fn Label.svg(self, anchor: Str = "middle") -> Html {
  angle = if @axis is :east_west { 0 } else { -90 }
  scale = (F64(@percent) / 100.0).to_fixed(2)
  weight = if @is_bold { "bold" } else { "normal" }
  """
    <text transform="translate({@at.x} {@at.y}) rotate({angle}) scale({scale})" y="4"
      text-anchor="{anchor}" font-weight="{weight}">{@text}</text>

    """
}

// How large both labels can be without overlapping.
fn Label.percent_beside(self, other: Label) -> Int {
  max(
    percent_within((@at.x - other.at.x).abs(), @size.x + other.size.x),
    percent_within((@at.y - other.at.y).abs(), @size.y + other.size.y),
  )
}

// How much half of `size` has to be scaled down to fit in `space`.
fn percent_within(space: Int, size: Int) -> Int {
  if size <= 2 * space { 100 } else { max(200 * space / size, smallest_percent) }
}

// Labels that are centered on their points. `extent` is how far east and south they go.
pub type Labels { placed: List<Label>, pub readonly extent: Point }

pub fn Labels.new() -> Labels { Labels { placed: [], extent: Point { x: 0, y: 0 } } }

// How large a label could be among these, without going off the picture's west or north edge.
pub fn Labels.percent_for(self, label: Label) -> Int {
  var percent =
    min(percent_within(label.at.x, label.size.x), percent_within(label.at.y, label.size.y))
  for other in @placed { percent = min(percent, label.percent_beside(other)) }
  percent
}

pub fn Labels.add(edit self, take label: Label) {
  label.percent = @percent_for(label)
  if label.percent < 100 {
    for edit other in @placed {
      other.percent = min(other.percent, label.percent_beside(other))
    }
  }

  @extent.x = max(@extent.x, label.at.x + label.size.x.ceil_div(2))
  @extent.y = max(@extent.y, label.at.y + label.size.y.ceil_div(2))
  @placed.push(label)
}

pub fn Labels.svg(self) -> List<Html> { @placed.map(label => label.svg()) }
