// Several boxes at once. The copies of a piece are all alike while they're laid out, with or
// without sheets, and only get their own names afterward.
import ./page { Page, Placed }
import ./piece { Piece }

pub type Copies = Int where 1 <= it <= 100

// All the copies of one original come before those of the next.
pub fn repeated<T: Copy + Equal>(take originals: List<T>, copies: Copies) -> List<T> {
  claim result.size == old originals.size * copies
  claim every index, made in result { made == (old originals)[index / copies] }
  claim every value: T {
    result.count_of(value) == copies * (old originals).count_of(value)
  }

  var all = List<T>()
  for done, original in take originals {
    invariant all.size == done * copies
    invariant every index, made in all { made == (old originals)[index / copies] }
    invariant every value: T {
      all.count_of(value) == copies * (old originals)[..done].count_of(value)
    }

    // The original is the last copy, so a single one costs no memory.
    all.grow_by(copies - 1, original)
    all.push(original)
  }

  all
}

// Adds -copy-2 and so on to each name that has come before, counting from the first page.
pub fn number(edit pages: [Page]) {
  // Nothing changes but names.
  claim every at, page in pages { is_renamed(page, (old pages)[at]) }

  var counts = Map<Text, Int>()
  for edit page in pages {
    for edit placed in page.pieces {
      edit count = counts.get_or_insert(placed.piece.name, 0)
      count += 1
      if count > 1 { placed.piece.name += "-copy-{count}" }
    }
  }
}

spec fn is_renamed(page: Page, original: Page) -> Bool {
  page.width == original.width
    and page.height == original.height
    and page.pieces.size == original.pieces.size
    and every index, placed in page.pieces {
      Placed { piece, at } = original.pieces[index]
      placed.at == at and placed.piece == Piece { ..piece, name: placed.piece.name }
    }
}
