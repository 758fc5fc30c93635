import ./fixtures { wanting }
import ./plants { Bundles }

test "a full pile, an overfull one and an empty one" {
  piles = [
    wanting(1, [:willow]),
    wanting(1, [:hazel], pinned: Bundles { hazel: 3 }),
    wanting(2, [:bamboo]),
  ]
  expect explain(Split(Bundles { willow: 5, hazel: 3 }, piles)) == [
    "You get the 1 bundle you want (1 willow).",
    "You get 3 bundles (3 hazel), 2 more than you want. 3 hazel are pinned by hand.",
    "You get nothing, because the van has nothing on your list.",
  ]
}

test "both sides are told of a plant that was saved" {
  piles = [wanting(3, [:willow, :hazel, :bamboo]), wanting(2, [:bamboo], name: "Pandas")]
  expect explain(Split(Bundles { willow: 2, bamboo: 2 }, piles)) == [
    "You get 2 of your 3 bundles (2 willow), because the willow and bamboo ran out. "
      + "All the bamboo was saved for Pandas, who can eat nothing else.",
    "You get the 2 bundles you want (2 bamboo). "
      + "It was all saved for animals who can eat nothing else, like yours.",
  ]
  expect not explain(Split(Bundles { bamboo: 2 }, piles)).join(" ").contains("saved")
}

test "the past week is only mentioned when it changed a pile" {
  piles = [wanting(6, [:willow]), wanting(6, [:willow], missed: 6)]
  lean = explain(Split(Bundles { willow: 8 }, piles))
  expect lean[0].ends_with("ran out. You gave up 1 for groups that had a leaner week.")
  expect lean[1].ends_with("ran out. You went 6 short in the past week, which won you 1 of these.")

  for note in explain(Split(Bundles { willow: 2 }, piles)) {
    expect note.ends_with("ran out. What there was went to the worst-served groups first.")
  }
}

test "a move by hand is told apart from the cost of a pin" {
  var shared = Split(Bundles { willow: 4 }, [wanting(4, [:willow]), wanting(4, [:willow])])
  shared.pin(:willow, :loose(0), 1)
  expect explain(shared)[0].ends_with("ran out. A reshare would give you 1 more.")
  expect explain(shared)[1].ends_with("1 willow is pinned by hand. A reshare would take 1 back.")

  shared.pin_pile(1)
  expect explain(shared)[0].ends_with("ran out. Without this morning’s pins, you’d get 1 more.")
}
