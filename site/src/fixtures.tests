// Short ways for the rules' tests to write their values.
import ./group { Group, Wanted }
import ./pile { Pile }
import ./plants { Bundles, Plant }

pub fn wanting(
  wants: Wanted,
  approved: List<Plant>,
  missed: u32 = 0,
  pinned: Bundles = Bundles {},
  name: Str = "Goats",
) -> Pile {
  Pile(Group { id: 0, name, animal: :okapi, wants, approved }, missed, pinned)
}
