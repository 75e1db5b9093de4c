// A finished drawing, which the page can show, or write as an SVG file.
import markup
import ./shapes { Shape }

pub const typeface = "Helvetica, Arial, sans-serif"

pub table Lettering | size: Int | weight: Int | anchor: Literal | color: Literal {
  title             | 140       | 700         | "start"         | "#26303f"
  number            | 96        | 400         | "middle"        | "#ffffff"
  caption           | 108       | 400         | "start"         | "#26303f"
}

// Unlike a shape's, the y of a label or a layer grows downward.
pub data Label { text: Text, x: Int, y: Int, lettering: Lettering }
pub data Layer { x: Int = 0, y: Int = 0, shapes: List<Shape>, labels: List<Label> = [] }
pub data Drawing { width: Int, height: Int, layers: List<Layer> }

const units_a_pixel = 5

pub fn Drawing.svg(self) -> Text {
  svg: Html = """
    <svg xmlns="http://www.w3.org/2000/svg" viewBox="0 0 {@width} {@height}"
      width="{@width / units_a_pixel}" height="{@height / units_a_pixel}" font-family="{typeface}">
    {@layers.map(layer_svg)}</svg>
    """
  svg.text()
}

fn layer_svg(layer: Layer) -> Html {
  """
    <g transform="translate({layer.x} {layer.y})">
    {layer.shapes.map(shape_svg)}{layer.labels.map(label_svg)}</g>
    """
}

fn shape_svg(shape: Shape) -> Html { "<path d='{shape.path}' fill='{shape.color}'/>" }

fn label_svg(label: Label) -> Html {
  style = label.lettering
  """
    <text x="{label.x}" y="{label.y}" font-size="{style.size}" font-weight="{style.weight}"
      text-anchor="{style.anchor}" fill="{style.color}">{xml_safe(label.text)}</text>
    """
}

// Pasted text can have control characters, and an SVG file with one in it won't open.
fn xml_safe(text: Str) -> Text {
  var safe = ""
  for letter in text.chars {
    safe.push_char(
      if letter is '\u{0}'..='\u{1f}' | '\u{fffe}' | '\u{ffff}' { ' ' } else { letter }
    )
  }

  safe
}

expect label_svg(Label { text: "sit\u{b}up", x: 0, y: 0, lettering: :title })
  .text()
  .contains(">sit up<")
