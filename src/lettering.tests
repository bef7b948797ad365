const alphabet = "ABCDEFGHIJKLMNOPQRSTUVWXYZ0123456789. "

expect [0, 25, 26, 27, 701, 702].map(index => letter(index)) == ["A", "Z", "AA", "AB", "ZZ", "AAA"]

test "text is moved and scaled" {
  expect write(" L", Spot { x: 100, y: 200 }, 10)
    == [[Spot { x: 160, y: 200 }, Spot { x: 160, y: 260 }, Spot { x: 200, y: 260 }]]
}

test "every glyph is different, and stays within its measurements" {
  expect Set.of(alphabet.bytes.filter_map(character => glyph(character))).size == alphabet.size
  for character in alphabet.chars {
    for stroke in write("{character}", Spot { x: 0, y: 0 }, 1) {
      expect stroke.size >= 2
      expect stroke.all(spot => 0 <= spot.x <= width("A") and 0 <= spot.y <= height)
    }
  }
}

// Plots what's engraved for some text, with two dots to each step of the font's grid.
fn plotted(text: Str) -> Text {
  var rows = List.filled(2 * height + 1, List.filled(2 * width(text) + 1, u8(' ')))
  for stroke in write(text, Spot { x: 0, y: 0 }, 2) {
    for at in 1..stroke.size {
      (from, to) = (stroke[at - 1], stroke[at])
      dots = max((to.x - from.x).abs(), (to.y - from.y).abs())
      for dot in 0..=dots {
        x = (from.x * (dots - dot) + to.x * dot + dots / 2) / dots
        y = (from.y * (dots - dot) + to.y * dot + dots / 2) / dots
        rows[y][x] = '#'
      }
    }
  }

  rows.map(row => row.trim_end().utf8_lossy()).join("\n")
}

// The other tests read letters with the font itself, so these pictures are for a person to check.
test "every glyph looks like its character" {
  expect plotted("ABCDEFGH") == """
        #       #######       #####     #######     #########   #########     #####     #       #
        #       #      #     #     #    #      #    #           #            #     #    #       #
       # #      #       #   #       #   #       #   #           #           #       #   #       #
       # #      #       #   #           #       #   #           #           #           #       #
       # #      #       #   #           #       #   #           #           #           #       #
      #   #     #      #    #           #       #   #           #           #           #       #
      #####     #######     #           #       #   #######     #######     #   #####   #########
      #   #     #      #    #           #       #   #           #           #       #   #       #
     #     #    #       #   #           #       #   #           #           #       #   #       #
     #     #    #       #   #           #       #   #           #           #       #   #       #
     #     #    #       #   #       #   #       #   #           #           #       #   #       #
    #       #   #      #     #     #    #      #    #           #            #     #    #       #
    #       #   #######       #####     #######     #########   #             #####     #       #
    """

  expect plotted("IJKLMNOP") == """
      #####             #   #       #   #           #       #   #       #     #####     #######
        #               #   #      #    #           ##     ##   ##      #    #     #    #      #
        #               #   #    ##     #           ##     ##   ##      #   #       #   #       #
        #               #   #   #       #           # #   # #   # #     #   #       #   #       #
        #               #   #  #        #           #  # #  #   #  #    #   #       #   #       #
        #               #   ###         #           #  # #  #   #  #    #   #       #   #      #
        #               #   #           #           #   #   #   #   #   #   #       #   #######
        #               #   ##          #           #       #   #    #  #   #       #   #
        #               #   # ##        #           #       #   #    #  #   #       #   #
        #               #   #   #       #           #       #   #     # #   #       #   #
        #       #       #   #    #      #           #       #   #      ##   #       #   #
        #        #     #    #     ##    #           #       #   #      ##    #     #    #
      #####       #####     #       #   #########   #       #   #       #     #####     #
    """

  expect plotted("QRSTUVWX") == """
      #####     #######       #####     #########   #       #   #       #   #       #   #       #
     #     #    #      #     #     #        #       #       #   #       #   #       #    #     #
    #       #   #       #   #       #       #       #       #    #     #    #       #    #     #
    #       #   #       #   #               #       #       #    #     #     #      #     #   #
    #       #   #       #   #               #       #       #    #     #     #  #  #       # #
    #       #   #      #     #              #       #       #     #   #      #  #  #       # #
    #       #   #######       #####         #       #       #     #   #      #  ## #        #
    #       #   #    #             #        #       #       #     #   #      # # # #       # #
    #   #   #   #    #              #       #       #       #      # #       # # # #       # #
    #    #  #   #     #             #       #       #       #      # #        ## # #      #   #
    #     # #   #      #    #       #       #       #       #      # #        ##  #      #     #
     #     #    #      #     #     #        #        #     #        #         #   #      #     #
      ##### #   #       #     #####         #         #####         #         #   #     #       #
    """

  expect plotted("YZ01234") == """
    #       #   #########     #####         #         #####       #####           #
     #     #           #     #     #       ##        #     #     #     #         ##
     #     #           #    #       #     # #       #       #   #       #        ##
      #   #           #     #       #       #               #           #       # #
       # #           #      #     # #       #               #           #      #  #
       # #           #      #    #  #       #              #           #      #   #
        #           #       #   #   #       #             #         ###       #   #
        #          #        #  #    #       #            #             #     #    #
        #          #        # #     #       #           #               #   #########
        #         #         #       #       #          #                #         #
        #        #          #       #       #         #         #       #         #
        #        #           #     #        #        #           #     #          #
        #       #########     #####       #####     #########     #####           #
    """

  expect plotted("56789.") == """
    #########     #####     #########     #####       #####
    #            #                  #    #     #     #     #
    #           #                  #    #       #   #       #
    #           #                  #    #       #   #       #
    #######     #                 #     #       #   #       #
           #    #                 #      #     #     #      #
            #   #######          #        #####       #######
            #   #      #         #       #     #            #
            #   #       #       #       #       #           #
            #   #       #       #       #       #           #
    #       #   #       #      #        #       #           #       #
     #     #     #     #       #         #     #           #        #
      #####       #####       #           #####       #####         #
    """
}
