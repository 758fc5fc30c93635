// A group of animals that share an enclosure and a diet.
import json { Json }
import ./plants { Plant }

// An animal only chooses a group's picture and color. It says nothing about its diet.
pub table Animal | title: Str {
  giraffe        | "Giraffe"
  okapi          | "Okapi"
  rhino          | "Rhino"
  gorilla        | "Gorilla"
  red_panda      | "Red panda"
  beaver         | "Beaver"
  elephant       | "Elephant"
  panda          | "Giant panda"
}

pub Animal is Json

// The page draws each bundle that a group wants, so there has to be a limit.
pub type Wanted = Int where 1 <= it <= 99, "Enter a whole number from 1 to 99."

pub data Group {
  key id: Int,
  name: Text,
  animal: Animal,
  wants: Wanted,  // This is the usual amount. Its pile has this morning's.
  approved: List<Plant>,
  is_made_up: Bool = false,
}

pub Group is Json

pub fn Group.eats(self, plant: Plant) -> Bool { @approved.has(plant) }

pub fn Group.eats_only(self, plant: Plant) -> Bool { @approved == [plant] }
