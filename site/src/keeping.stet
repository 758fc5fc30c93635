// How long each plant keeps.
import json { Json }
import ./plants { Plant }

// A bundle that keeps 0 days is only good on the day that it comes.
pub type Days = Int where 0 <= it <= 14, "Enter a whole number of days from 0 to 14."

// A time is none until the keeper confirms or changes the made-up one.
pub data Keeping { willow: Days? = none, hazel: Days? = none, bamboo: Days? = none }
pub Keeping is Json

table made_up_days(plant: Plant) -> Days {
  :willow => 2
  :hazel  => 3
  :bamboo => 5
}

fn Keeping.entered(self, plant: Plant) -> Days? {
  match plant {
    :willow => @willow
    :hazel => @hazel
    :bamboo => @bamboo
  }
}

pub fn Keeping.days(self, plant: Plant) -> Days { @entered(plant) else made_up_days(plant) }

pub fn Keeping.is_made_up(self, plant: Plant) -> Bool { @entered(plant) is none }

pub fn Keeping.set(edit self, plant: Plant, days: Days) {
  claim @days(plant) == days and not @is_made_up(plant)
  claim every other: Plant { other == plant or @entered(other) == old @entered(other) }

  match plant {
    :willow => @willow = days
    :hazel => @hazel = days
    :bamboo => @bamboo = days
  }
}
