// An invented zoo to start from. None of its diets, amounts or past days are real.
import time { Date }
import ./group { Animal, Group, Wanted }
import ./plants { Bundles, Plant }
import ./week { Day, Serving }
import ./zoo { Zoo }

const delivery = Bundles { willow: 17, hazel: 11, bamboo: 4 }

const groups: List<Group> = [
  invent(0, "Giraffes", :giraffe, 12, [:willow, :hazel]),
  invent(1, "Okapis", :okapi, 6, [:willow, :hazel]),
  invent(2, "Red pandas", :red_panda, 5, [:bamboo]),
  invent(3, "Gorillas", :gorilla, 6, [:willow, :hazel, :bamboo]),
  invent(4, "Black rhinos", :rhino, 8, [:willow, :hazel]),
  invent(5, "Beavers", :beaver, 4, [:willow]),
]

// What each group got on each day of a week when the giraffe keeper always got there first.
const past_week = [
  [12, 6, 5, 6, 8, 4],
  [12, 4, 5, 6, 7, 4],
  [12, 5, 4, 6, 8, 4],
  [12, 6, 5, 6, 8, 4],
  [12, 3, 5, 5, 7, 3],
  [12, 6, 3, 6, 8, 4],
  [12, 4, 5, 6, 8, 4],
]

fn invent(id: Int, name: Str, animal: Animal, wants: Wanted, approved: List<Plant>) -> Group {
  Group { id, name, animal, wants, approved, is_made_up: true }
}

pub fn zoo_on(today: Date) -> Zoo {
  var log = List<Day>()
  for index, got in past_week {
    servings = groups.map(member => Serving {
      group_id: member.id,
      wanted: u16(member.wants),
      got: u16(got[member.id]),
    })

    log.push(Day {
      date: week.days_after(today, index - past_week.size),
      servings,
      is_made_up: true,
    })
  }

  Zoo.invented(today, groups, log, delivery)
}
