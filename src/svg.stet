// Writes a page as SVG, at its true size, with a group for each piece.
import markup
import ./length { show }
import ./page { Placed, Page }
import ./plane { Spot }

pub fn render(page: Page, title: Str) -> Text {
  width = show(page.width)
  height = show(page.height)
  groups = page.pieces.map(placed => group(placed))
  image: Html = """
    <svg xmlns="http://www.w3.org/2000/svg" width="{width}mm" height="{height}mm" viewBox="0 0 {width} {height}" fill="none" stroke-width="0.1">
    <title>{title}</title>
    {groups}</svg>

    """

  image.xml()
}

const cut_color = "#ff0000"
const engraving_color = "#0000ff"

// The engraving comes first, while the piece is still held by the page.
fn group(placed: Placed) -> Html {
  Placed { piece, at } = placed
  strokes = piece.engraving.map(stroke => path_data(stroke, at))
  engraving = path(engraving_color, strokes.join(" "))
  cuts = piece.cuts.map(contour => path(cut_color, "{path_data(contour, at)} Z"))
  "<g id=\"{piece.name}\">\n{engraving}{cuts}</g>\n"
}

fn path(color: Str, data: Str) -> Html { "<path stroke=\"{color}\" d=\"{data}\"/>\n" }

fn path_data(spots: [Spot], origin: Spot) -> Text {
  "M" + spots.map(spot => "{show(origin.x + spot.x)},{show(origin.y + spot.y)}").join(" L")
}
