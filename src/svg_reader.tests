// Reads a picture back from its text, as a viewer would. It uses none of the code that writes one.
import ./geometry { Axis, Point, Rect, Span }

// `attributes` is the rest of the opening tag, and `text` is what follows it.
pub data Tag { name: Text, attributes: Text, text: Text }

pub fn tags_in(picture: Str) -> List<Tag> {
  picture.split('<').filter_map(piece => {
    (inside, text) = piece.cut('>')
    name = try inside.words().first()
    Tag { name, attributes: inside[name.size..], text: unescaped(try text) }
  })
}

fn unescaped(text: Str) -> Text { text.replace("&#39;", "'").replace("&quot;", `"`) }

// An attribute that's left out is empty.
pub fn Tag.attribute(self, name: Str) -> Text {
  (@attributes.cut_text(" {name}=\"").1 else "").cut('"').0
}

// A number that's left out is 0.
pub fn Tag.number(self, name: Str) -> Int {
  if not @attributes.contains(" {name}=") { return 0 }
  @attribute(name).to_int() else panic("{name} isn't a number in {@attributes}")
}

pub fn Tag.point(self, x: Str, y: Str) -> Point { Point { x: @number(x), y: @number(y) } }

pub fn Tag.box(self) -> Rect {
  (at, size) = (@point("x", "y"), @point("width", "height"))
  Rect { x: Span { low: at.x, high: at.x + size.x }, y: Span { low: at.y, high: at.y + size.y } }
}

// What's in the parentheses after one step of the transform, such as translate.
fn Tag.transform(self, step: Str) -> Text {
  (@attribute("transform").cut_text("{step}(").1 else panic("there's no {step}")).cut(')').0
}

// A label is centered on `at`, and runs along `axis`.
pub data SeenLabel { at: Point, axis: Axis, scale: F64, text: Text }

pub fn labels_in(tags: [Tag]) -> List<SeenLabel> {
  tags.filter(tag => tag.name == "text").map(tag => {
    [x, y] = tag.transform("translate").words().filter_map(word => word.to_int())
      else panic("it has no place")
    SeenLabel {
      at: Point { x, y },
      axis: if tag.transform("rotate") == "-90" { :north_south } else { :east_west },
      scale: tag.transform("scale").to_float() else panic("its scale isn't a number"),
      text: tag.text,
    }
  })
}

// At full size, a character is taken to be 8 pixels wide and 13 high.
pub fn SeenLabel.full_size(self) -> Point { Point.on(@axis, 8 * @text.char_count(), 13) }
