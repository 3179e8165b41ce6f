// Reads a chart back from its SVG, so that tests can look at what's really drawn.
import ./labels

// One element, with its text or its tooltip. The chart writes one on each line.
pub data Shape { tag: Text, attributes: Map<Text, Text>, text: Text }

// Returns the shapes in the order that they're painted, after the picture itself.
pub fn read_shapes(svg: Str) -> List<Shape> {
  svg.lines().filter(row => row != "</svg>").map(row => read_shape(row))
}

fn read_shape(row: Str) -> Shape {
  (opening, some(content)) = row.cut('>') else panic("a line has a tag")
  (tag, some(rest)) = opening.trim_prefix("<").cut(' ') else panic("a shape has attributes")
  var attributes = Map<Text, Text>()
  for pair in rest.split_in(ascii_set("'\"")).chunks(2) {
    if pair is [name, value] { attributes[name.trim().trim_suffix("=")] = value }
  }

  var text = Text(content.trim_prefix("<title>").cut('<').0)
  for (entity, character) in [
    ("&lt;", "<"),
    ("&gt;", ">"),
    ("&quot;", "\""),
    ("&#39;", "'"),
    ("&amp;", "&"),
  ] {
    text = text.replace(entity, character)
  }

  Shape { tag, attributes, text }
}

pub fn Shape.get(self, name: Str) -> Str { @attributes.get(name) else "" }

pub fn Shape.number(self, name: Str) -> F64 {
  @get(name).to_float() else panic("the shape has that number")
}

// Positions are written to a tenth of a pixel, so two that should agree may differ by this much.
pub const rounding = 0.11

pub fn is_near(a: F64, b: F64) -> Bool { (a - b).abs() <= rounding }

pub data Area { left: F64, right: F64, top: F64, bottom: F64 }

pub fn Shape.area(self) -> Area {
  match @tag {
    "svg" => Area { left: 0.0, right: @number("width"), top: 0.0, bottom: @number("height") }
    "rect" => {
      (left, top) = (@get("x").to_float() else 0.0, @get("y").to_float() else 0.0)
      Area { left, right: left + @number("width"), top, bottom: top + @number("height") }
    }
    "line" => Area {
      left: @number("x1"),
      right: @number("x2"),
      top: min(@number("y1"), @number("y2")),
      bottom: max(@number("y1"), @number("y2")),
    }
    "text" => @text_area()
    else => panic("the tests know each kind of shape")
  }
}

// Helvetica's letters reach 0.9 em above the baseline with an accent, and 0.22 em below it.
fn Shape.text_area(self) -> Area {
  size = @get("font-size").to_int() else labels.font_size
  width = labels.text_width(@text, size)
  left = @number("x") - match @get("text-anchor") {
    "middle" => width / 2.0
    "end" => width
    else => 0.0
  }

  baseline = @number("y")
  Area {
    left,
    right: left + width,
    top: baseline - 0.9 * F64(size),
    bottom: baseline + 0.22 * F64(size),
  }
}

pub fn Area.center(self) -> F64 { (@left + @right) / 2.0 }
pub fn Area.middle(self) -> F64 { (@top + @bottom) / 2.0 }

pub fn Area.holds(self, other: Area) -> Bool {
  max(@left - other.left, other.right - @right) <= rounding
    and max(@top - other.top, other.bottom - @bottom) <= rounding
}

pub fn Area.overlaps(self, other: Area) -> Bool {
  min(@right - other.left, other.right - @left) > rounding
    and min(@bottom - other.top, other.bottom - @top) > rounding
}
