// The plants that the tree crew cuts, and counts of their bundles.
import json { Json }

pub table Plant | title: Str {
  willow        | "Willow"
  hazel         | "Hazel"
  bamboo        | "Bamboo"
}

pub Plant is Json

// How many bundles there are of each plant.
pub data Bundles { willow: Size = 0, hazel: Size = 0, bamboo: Size = 0 }
pub Bundles is Json

pub fn Bundles.count(self, plant: Plant) -> Size {
  match plant {
    :willow => @willow
    :hazel => @hazel
    :bamboo => @bamboo
  }
}

pub fn Bundles.total(self) -> Int { @willow + @hazel + @bamboo }

pub fn Bundles.plus(self, other: Bundles) -> Bundles {
  Bundles {
    willow: @willow + other.willow,
    hazel: @hazel + other.hazel,
    bamboo: @bamboo + other.bamboo,
  }
}

pub fn Bundles.minus(self, other: Bundles) -> Bundles {
  Bundles {
    willow: @willow - other.willow,
    hazel: @hazel - other.hazel,
    bamboo: @bamboo - other.bamboo,
  }
}

// The plant of each bundle in turn.
pub fn Bundles.list(self) -> List<Plant> {
  Plant.all.flat_map(plant => List.filled(@count(plant), plant))
}

pub fn Bundles.set(edit self, plant: Plant, count: Size) {
  claim @count(plant) == count
  claim every other: Plant { other == plant or @count(other) == old @count(other) }

  match plant {
    :willow => @willow = count
    :hazel => @hazel = count
    :bamboo => @bamboo = count
  }
}

pub fn Bundles.add(edit self, plant: Plant) { @set(plant, @count(plant) + 1) }

pub fn Bundles.remove(edit self, plant: Plant) {
  proved require @count(plant) > 0

  @set(plant, @count(plant) - 1)
}
