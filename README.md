# Sharing the Morning's Branches

A page that divides a zoo's daily delivery of willow, hazel and bamboo fairly among its animals. It has no server, and keeps what you enter in your browser. It's written in Stet, whose pages are experimental, and has only been tried in Chromium.

**The animals, diets, past week and first delivery are made up,** and the page labels them so. They aren't feeding advice.

## Using it

1. Enter the bundles on the van. They're dealt at once, with a note for each pile's keeper. **Watch the deal** replays that a bundle at a time.
2. To pin a bundle, drag it to an enclosure, or press it for a menu. Then **Reshare the rest**. A pin counts toward its group's share, so to keep a pile larger than its share, pin all of it.
3. **Finish the morning** logs who went short, and begins the next day.

For a real zoo, **Edit** or add groups, and **Erase the log**. Undo takes back any change, until the page is reloaded or another tab changes it.

    stet run --watch                  # serves the page, and needs Node 22.15 or later
    stet prove --thorough
    stet test --thorough --scripts    # the page's tests need Chromium

## How it shares

Each bundle goes to the worst-served group that's short and can get one. That's the group with the smallest pile for its *need*, which is what it wants today plus half of what it missed in the past seven days. If the van has run out of a group's plants, other groups swap theirs for what's left, to free one. A tie goes to the group that missed more for its size, then to the one with fewer approved plants, then to the one that wants less, and then to the one listed first.

The brief left these open:

- Raising the worst-served comes before saving a scarce plant. If only bamboo comes, the gorillas get some, though the red pandas can eat nothing else.
- A pin may take a group past what it wants, but a deal never does. Extra bundles don't cancel another day's shortfall.
- A move by hand isn't followed by a reshare, but leftovers top up whoever it left short. A change to the delivery or to a group reshares by itself.
- A delivery can't be lowered below its pins. Taking a plant off a group's list takes back its pins of that plant, after a warning.
- A morning is only logged when the keeper says so, and a day that isn't logged counts as nobody going short.
- A group wants 1 to 99 bundles, and the van holds up to 999 of each plant.

## What's proved

These hold for every split, whether it was dealt or changed by hand. A saved one is checked as it's read.

- No group has a plant that's missing from its approved list (`pile.stet`).
- For each plant, the bundles given out plus those left over equal the delivery (`yard.stet`).
- No bundle is left while a group that can eat it is short (`split.stet`). The middle of a replay isn't a split, and is never saved.

These hold for every deal and reshare (`split.stet`, `fairness.stet`).

- It never moves a pinned bundle. Nor does changing the delivery, editing a group or erasing the log, except for the pins of a group or a plant that's taken away (`zoo.stet`).
- If a group holds an unpinned bundle that a short group can eat, then without that bundle it would be no better served than the short group is now.
- Such a group also has no leftover that it could take instead.
- Whatever the past week was like, no group gets nothing while another has two or more bundles, one of which is unpinned and could feed it.
- Only pins take a group past what it wants.
- The deal comes to an end.

The proofs are about calls that return. That nothing panics is only tested.

## What's only tested

- That the piles are as large and as even as longer chains of swaps allow, by comparing them with a model that uses Hall's theorem in place of swaps.
- The tie-breaks, adding up the past week, and its weight in a group's need.
- The keepers' notes, the replay, and all that the page draws, saves and does when it's pressed. The tests see where bundles land, but not their flights.

## The code

It's all in site/src. The rules build up from `plants`, `group` and `pile`, through `routes`, `yard` and `split`, to `week` and `zoo`. `notes`, `story`, `heap` and `arrivals` work out what to say and draw. `morning`, `hand`, `replay` and `flights` hold the page's state, and `app` puts the views together.

The page uses Stet's look, data table, dialogs, menus, toasts, tooltips, shortcuts, icons and undo. From extra/sortable it uses just `dragging`, since a sortable board keeps rows in order, while a pile has no order and has to refuse some drops. Approved plants are checkboxes and not a MultiSelect, since there are only three, and all should be in sight.
