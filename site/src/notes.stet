// Explains each pile to its keeper. A note only blames the pins or the past week for what they
// really changed, which is found by sharing the morning again without them.
import ./pile { Pile }
import ./plants { Bundles, Plant }
import ./split { Split }
import ./stock { Stock }
import ./wording { and_list, bundles, contents, plant_list }
import ./yard { Yard }

// Returns a note for each pile, in order.
pub fn explain(shared: Split, stock: Stock) -> List<Text> {
  if shared.yard.supply.total() == 0 {
    return shared.yard.piles.map(pile => "No delivery is entered yet.{handed_back(pile)}")
  }

  stored = stock.good()
  reshared = shared.reshared(stock)
  without_pins = totals_if(shared, pile => pile.all_loose())
  without_past = totals_if(shared, pile => pile.with_missed(0))

  var notes = List<Text>()
  for i, pile in shared.yard.piles {
    pending = reshared.yard.piles[i].total() - pile.total()
    var reasons: List<Text?> = [own_pins(pile), saved_plants(pile, shared.yard)]
    if pending != 0 {
      reasons.push(pending_reshare(pending))
    } else {
      reasons.push(cost_of_pins(without_pins[i] - pile.total()))
      reasons.push(past_week(pile, pile.total() - without_past[i]))
    }

    var sentences = reasons.filter_map(reason => reason)
    if sentences.is_empty() and shared == reshared and shares_a_shortage(pile, shared.yard) {
      sentences.push(order_of_the_deal(pile, shared.yard))
    }

    if shared == reshared and lost_to_longer_lists(pile, shared.yard) is some(loss) {
      sentences.push(loss)
    }

    sentences.insert(0, amount(pile, shared.yard, stored) + handed_back(pile))
    sentences.append(sources(pile, shared.yard, stored))
    notes.push(sentences.join(" "))
  }

  notes
}

fn totals_if(shared: Split, alter: fn(Pile) -> Pile) -> List<Int> {
  other = Split.ignoring_spoiling(shared.yard.supply, shared.yard.piles.map(alter)) catch _ {
    panic("no pins were added")
  }

  other.totals()
}

fn amount(pile: Pile, dealt: Yard, stored: Bundles) -> Text {
  (got, wants, parts) = (pile.total(), pile.wants(), contents(pile.bundles()))
  if got > wants {
    return "You get {bundles(got)} ({parts}), {got - wants} more than you want."
  }

  if got == wants { return "You get the {bundles(got)} you want ({parts})." }
  if got == 0 {
    return "You get nothing, because {shortage(pile, dealt, stored)}."
  }

  "You get {got} of your {wants} bundles ({parts}), because {shortage(pile, dealt, stored)}."
}

// This follows a note's first sentence.
fn handed_back(pile: Pile) -> Text {
  if pile.lowered is none { return "" }
  " You handed some back, and usually want {pile.group.wants}."
}

// A split wastes nothing, so each plant on a short group's list either ran out or never came.
fn shortage(pile: Pile, dealt: Yard, stored: Bundles) -> Text {
  came = pile.group.approved.filter(plant => dealt.supply.count(plant) > 0)
  if not came.is_empty() { return "the {plant_list(came)} ran out" }
  if stored.total() == 0 { return "the van has nothing on your list" }
  "neither the van nor the store has anything on your list"
}

// Stored bundles go out before the van's, but nothing says which pile gets which.
fn sources(pile: Pile, dealt: Yard, stored: Bundles) -> List<Text> {
  fetched = Plant.all.filter(plant => pile.count(plant) > 0 and stored.count(plant) > 0)
  whole = fetched.filter(plant => dealt.is_all_from_store(plant, stored))
  mixed = fetched.filter(plant => not whole.has(plant))

  var sentences = List<Text>()
  if not whole.is_empty() {
    sentences.push(
      "Your {plant_list(whole)} {if whole.size == 1 { "is" } else { "are" }} from the store."
    )
  }

  if not mixed.is_empty() {
    sentences.push("Your {plant_list(mixed)} may be from the store or the van.")
  }

  sentences
}

fn shares_a_shortage(pile: Pile, dealt: Yard) -> Bool {
  pile.is_short()
    and pile.group.approved.any(
      plant => dealt.piles.sum(other => other.loose.count(plant)) > pile.loose.count(plant)
    )
}

// A pinned bundle didn't go by need, even if this group would have got no more without the pins.
fn order_of_the_deal(pile: Pile, dealt: Yard) -> Text {
  if pile.group.approved.any(plant => dealt.piles.any(other => other.pinned.count(plant) > 0)) {
    "What wasn’t pinned went to the worst-served groups first."
  } else {
    "What there was went to the worst-served groups first."
  }
}

fn own_pins(pile: Pile) -> Text? {
  if pile.pinned.total() == 0 { return none }
  "{contents(pile.pinned)} {if pile.pinned.total() == 1 { "is" } else { "are" }} pinned by hand."
}

// A plant was saved if some group that could have eaten it got none, and all of it was dealt to
// groups that can eat nothing else.
fn was_saved(plant: Plant, dealt: Yard) -> Bool {
  dependents = dealt.piles.filter(pile => pile.group.eats_only(plant))
  dealt.piles.count(pile => pile.group.eats(plant)) > dependents.size
    and dealt.supply.count(plant) > 0
    and dependents.sum(pile => pile.loose.count(plant)) == dealt.supply.count(plant)
}

fn saved_plants(pile: Pile, dealt: Yard) -> Text? {
  saved = pile.group.approved.filter(plant => was_saved(plant, dealt))
  if pile.group.eats_only(try saved.first()) {
    return "It was all saved for animals who can eat nothing else, like yours."
  }

  takers = dealt.piles.filter(other => saved.any(plant => other.count(plant) > 0))
  names = and_list(takers.map(other => other.group.name))
  "All the {plant_list(saved)} was saved for {names}, who can eat nothing else."
}

// The reason only holds of a fresh deal, where a group would have swapped for any leftover.
fn lost_to_longer_lists(pile: Pile, dealt: Yard) -> Text? {
  [plant] = pile.group.approved else return none
  takers =
    dealt.piles.filter(other => other.group.approved.size > 1 and other.loose.count(plant) > 0)
  if not pile.is_short() or takers.is_empty() { return none }

  lost = takers.sum(taker => taker.loose.count(plant))
  names = and_list(takers.map(taker => taker.group.name))
  lists = if takers.size == 1 { "list" } else { "lists" }
  "{lost} {plant.name} went to {names}, as nothing else on their {lists} was left."
}

fn pending_reshare(change: Int) -> Text {
  if change > 0 {
    "A reshare would give you {change} more."
  } else {
    "A reshare would take {-change} back."
  }
}

fn cost_of_pins(lost: Int) -> Text? {
  if lost > 0 { "Without this morning’s pins, you’d get {lost} more." } else { none }
}

fn past_week(pile: Pile, gained: Int) -> Text? {
  if gained > 0 {
    return "You went {pile.missed} short in the past week, which won you {gained} of these."
  }

  if gained < 0 {
    return "You gave up {-gained} for groups that had a leaner week."
  }

  none
}
