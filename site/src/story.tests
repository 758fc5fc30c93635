import ./fixtures { wanting }
import ./plants { Bundles }

test "the story tells of each turn and swap, and ends at the split" {
  piles = [
    wanting(1, [:willow, :bamboo], missed: 2, name: "Gorillas"),
    wanting(3, [:willow, :hazel], name: "Okapis"),
  ]
  shared = Split(Bundles { willow: 1, bamboo: 1 }, piles)
  scenes = scenes_of(shared)
  expect scenes[1..].map(scene => scene.caption) == [
    "One willow to Gorillas, who had 0 of 1 and went 2 short this week.",
    "One willow to Okapis, who had 0 of 3. Gorillas swap willow for bamboo to free it.",
  ]
  expect scenes.last()?.yard == shared.yard
}
