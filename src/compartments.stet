// Places dividers along one side of the box, so that its compartments get the sizes asked for.
import ./length { Length, Thickness, show }

// The size of each compartment, in order. Those that are none share what the others leave.
pub type Layout = List<Length?> where it.size > 0

pub type Misfit = too_narrow(minimum: Int) | needs(total: Int) | leaves(unused: Int)

pub fn Misfit.message(self) -> Text {
  match self {
    :too_narrow(minimum) => "can't be narrower than the sheet is thick, {show(minimum)} mm"
    :needs(total) => "need {show(total)} mm with their dividers, which is more than the box has"
    :leaves(unused) => "leave {show(unused)} mm unused: make one of them auto"
  }
}

// Returns where each divider begins. No compartment is narrower than the sheet is thick, because
// the wall between two rows of holes would be as narrow.
pub fn place_dividers(layout: Layout, inside: Length, thickness: Thickness) -> List<Length> {
  claim succeeds == fits(layout, inside, thickness)
  claim if succeeds { are_spaced(result, inside, thickness) }
  claim if succeeds { follow(result, layout, inside, thickness) }
  claim if succeeds { share_equally(result, layout, inside, thickness) }

  if layout.any(wanted => wanted is some(size) and size < thickness) {
    fail Misfit.too_narrow(thickness)
  }

  var sharers = layout.count(wanted => wanted is none)
  var spare = inside - (layout.size - 1) * thickness - layout.sum(wanted => Int(wanted else 0))
  if spare < sharers * thickness { fail Misfit.needs(inside - spare + sharers * thickness) }
  if sharers == 0 and spare > 0 { fail Misfit.leaves(spare) }

  spec share = if sharers > 0 { spare / sharers } else { 0 }
  var dividers = List<Length>(), start = 0
  for index in 0..layout.size - 1 {
    invariant sharers == layout[index..].count(wanted => wanted is none)
    invariant spare >= sharers * thickness and (sharers > 0 or spare == 0)
    invariant inside - start
      == spare
        + (layout.size - 1 - index) * thickness
        + layout[index..].sum(wanted => Int(wanted else 0))
    invariant dividers.size == index and start == start_of(dividers, index, thickness)
    invariant inside - start >= thickness
    invariant every at in dividers { thickness <= at and at + thickness <= start }
    invariant are_spaced(dividers, inside, thickness)
    invariant every done in 0..index {
      if layout[done] is some(size) { dividers[done] - start_of(dividers, done, thickness) == size }
    }

    invariant share * sharers <= spare <= (share + 1) * sharers
    invariant every done in 0..index {
      if layout[done] is none {
        share <= dividers[done] - start_of(dividers, done, thickness) <= share + 1
      }
    }

    size = Int(layout[index] else (spare / sharers))
    if layout[index] is none {
      spare -= size
      sharers -= 1
    }

    // What's left has room for this divider, and for another compartment.
    spec rest = layout[index + 1..]
    prove sharers == rest.count(wanted => wanted is none) and spare >= sharers * thickness
    prove rest.sum(wanted => Int(wanted else 0)) >= 0
    prove spare + rest.sum(wanted => Int(wanted else 0)) >= thickness
    prove (layout.size - 1 - index) * thickness >= thickness
    prove inside - start - size >= 2 * thickness
    dividers.push(start + size)
    start += size + thickness
  }

  dividers
}

// The sizes of the compartments that these dividers make.
pub fn sizes(dividers: [Length], inside: Length, thickness: Thickness) -> List<Int> {
  claim result.size == dividers.size + 1
  claim every index, size in result { size == size_of(dividers, index, inside, thickness) }

  var found = List<Int>(), start = 0
  for end in dividers + [inside] {
    found.push(end - start)
    start = end + thickness
  }

  found
}

// No compartment has to be narrower than the sheet is thick, and together they fill the inside.
pub spec fn fits(layout: [Length?], inside: Int, thickness: Int) -> Bool {
  sharers = layout.count(wanted => wanted is none)
  least = layout.sum(wanted => Int(wanted else 0)) + (sharers + layout.size - 1) * thickness
  (every wanted in layout {
    if wanted is some(size) { size >= thickness }
  }) and if sharers > 0 { least <= inside } else { least == inside }
}

// Every divider is at least a thickness away from the walls and from the others.
pub spec fn are_spaced(dividers: [Length], inside: Int, thickness: Int) -> Bool {
  (every at in dividers { thickness <= at and at + 2 * thickness <= inside })
    and every later in 0..dividers.size {
      every earlier in 0..later { dividers[earlier] + 2 * thickness <= dividers[later] }
    }
}

// There are as many compartments as the layout has, and each that it gives a size has that size.
pub spec fn follow(dividers: [Length], layout: [Length?], inside: Int, thickness: Int) -> Bool {
  dividers.size == layout.size - 1 and every index in 0..layout.size {
    if layout[index] is some(size) { size_of(dividers, index, inside, thickness) == size }
  }
}

// The compartments that the layout gives no size differ by a micrometre at most.
pub spec fn share_equally(
  dividers: [Length],
  layout: [Length?],
  inside: Int,
  thickness: Int,
) -> Bool {
  every a in 0..layout.size {
    every b in 0..layout.size {
      if layout[a] is none and layout[b] is none {
        size_of(dividers, a, inside, thickness) <= size_of(dividers, b, inside, thickness) + 1
      }
    }
  }
}

spec fn size_of(dividers: [Length], compartment: Int, inside: Int, thickness: Int) -> Int {
  end = if 0 <= compartment < dividers.size { Int(dividers[compartment]) } else { inside }
  end - start_of(dividers, compartment, thickness)
}

spec fn start_of(dividers: [Length], compartment: Int, thickness: Int) -> Int {
  if 0 < compartment <= dividers.size { dividers[compartment - 1] + thickness } else { 0 }
}
