// A part of a drawing that's taken. Asking whether a rectangle meets it is quick, as long as most
// of the rectangles that were added one after another lie near each other, as a row of holes does.
import ./plane { Rect, Spot }

// The clusters get smaller toward the end, each at most half as large as the one before.
pub type Region { clusters: List<Cluster> }

// One rectangle, or two clusters and a rectangle round them. `size` counts the single ones.
type Cluster { bounds: Rect, size: Int = 1, halves: List<Cluster> = [] }

pub spec fn Region.has(self, spot: Spot) -> Bool { @clusters.any(cluster => cluster.has(spot)) }

spec fn Cluster.has(self, spot: Spot) -> Bool {
  @bounds.has(spot) and (@halves.is_empty() or any half in @halves { half.has(spot) })
}

pub fn Region.new(rects: [Rect] = []) -> Region {
  claim every spot: Spot { result.has(spot) == rects.any(rect => rect.has(spot)) }

  var region = Region { clusters: [] }
  for rect in rects { region.add(rect) }

  region
}

pub fn Region.add(edit self, rect: Rect) {
  claim every spot: Spot { @has(spot) == ((old self).has(spot) or rect.has(spot)) }

  // Two clusters of one size make a larger one, as digits carry in a binary counter.
  var newest = Cluster { bounds: rect }
  while @clusters.last()?.size == newest.size {
    newest = joined(@clusters.remove(@clusters.size - 1), newest)
  }

  @clusters.push(newest)
}

fn joined(take a: Cluster, take b: Cluster) -> Cluster {
  claim every spot: Spot { result.has(spot) == ((old a).has(spot) or (old b).has(spot)) }

  Cluster { bounds: a.bounds.stretched_to(b.bounds), size: a.size + b.size, halves: [a, b] }
}

pub fn Region.overlaps(self, rect: Rect) -> Bool {
  claim every spot: Spot {
    if rect.has(spot) and @has(spot) { result }
  }

  @clusters.any(cluster => cluster.overlaps(rect))
}

fn Cluster.overlaps(self, rect: Rect) -> Bool {
  claim every spot: Spot {
    if rect.has(spot) and @has(spot) { result }
  }

  @bounds.overlaps(rect) and (@halves.is_empty() or @halves.any(half => half.overlaps(rect)))
}
