// Writes a sheet as SVG, at its true size, with a group for each piece.
import markup
import ./length { show }
import ./outline { Spot }
import ./sheet { Placed, Sheet }

pub fn render(sheet: Sheet, title: Str) -> Text {
  width = show(sheet.width)
  height = show(sheet.height)
  groups = sheet.pieces.map(placed => group(placed))
  image: Html = """
    <svg xmlns="http://www.w3.org/2000/svg" width="{width}mm" height="{height}mm" viewBox="0 0 {width} {height}" fill="none" stroke-width="0.1">
    <title>{title}</title>
    {groups}</svg>

    """

  image.xml()
}

fn group(placed: Placed) -> Html {
  paths = placed.piece.cuts.map(contour => path("#ff0000", "{path_data(contour, placed.at)} Z"))
  "<g id=\"{placed.piece.name}\">\n{paths}</g>\n"
}

fn path(color: Str, data: Str) -> Html { "<path stroke=\"{color}\" d=\"{data}\"/>\n" }

fn path_data(spots: [Spot], origin: Spot) -> Text {
  "M" + spots.map(spot => "{show(origin.x + spot.x)},{show(origin.y + spot.y)}").join(" L")
}
