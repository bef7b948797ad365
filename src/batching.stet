// Packs several copies of a set of items.
import ./drawing { Copies }
import ./outline { Rect }
import ./packing { are_in_use, are_tight, times_placed }
import ./page { Item, Page }

// Each item has to fit on an empty page.
pub fn pack(items: [Item], copies: Copies, area: Rect, may_turn: Bool) -> List<Page> {
  claim are_in_use(result, area, may_turn) and are_tight(result, may_turn)
  claim every item: Item { times_placed(item, result) == copies * items.count_of(item) }
  claim every page in result {
    every slot in page.slots { items.has(slot.item) }
  }

  packing.pack(repeated(items, copies), area, may_turn)
}

fn repeated(items: [Item], copies: Size) -> List<Item> {
  claim every item: Item { result.count_of(item) == copies * items.count_of(item) }

  var all = List<Item>()
  for index, next in items {
    invariant every item: Item { all.count_of(item) == copies * items[..index].count_of(item) }

    all.grow_by(copies, next)
  }

  all
}
