// One bundle, with its menu for pinning it or handing it back.
import icons { Icon }
import widgets/menus { Menu, MenuItem }
import ./changes
import ./controls
import ./hand { Dragged }
import ./morning
import ./plants { Plant }
import ./replay
import ./yard { Place }

// Bundles of one plant in one place are all alike, so the Tab key only stops at the first.
pub view Bundle(plant: Plant, place: Place, name: Str, is_first: Bool) {
  <span class="bundle" inert={replay.is_open}>
    <Menu
      on.pointerdown={hand.press(Dragged { plant, from: place }, event.handle)}
      class="plain"
      aria-label={name}
      tabindex={if is_first { 0 } else { -1 }}
    >
      view label() {
        <img class="leaves" src="/plants/{plant.name}.svg" alt="" draggable="false"/>
        if place is :pinned(_) { <span class="pin"><Icon name={icons.pin}/></span> }
      }
      match place {
        :leftovers => {}
        :loose(position) => {
          <MenuItem on.click={changes.pin(plant, place, position)}>
            <Icon name={icons.pin}/>"Pin this {plant.name} here"
          </MenuItem>
          <MenuItem on.click={changes.pin_pile(position)}>
            <Icon name={icons.layers}/>"Pin the whole pile"
          </MenuItem>
        }
        :pinned(position) => {
          <MenuItem on.click={changes.unpin(plant, position)}>
            <Icon name={icons.pin_off}/>"Unpin this {plant.name}"
          </MenuItem>
        }
      }
      <HandBack plant={plant} place={place}/>
      <Destinations plant={plant} place={place}/>
    </Menu>
  </span>
}

view HandBack(plant: Plant, place: Place) {
  position = place.position() else return
  pile = morning.current.split.yard.piles.get(position) else return

  <MenuItem disabled={not pile.can_hand_back()} on.click={controls.hand_back(plant, place)}>
    <Icon name={icons.corner_up_left}/>
    if pile.can_hand_back() { "Hand this one back" } else { "The last bundle can’t be handed back" }
  </MenuItem>
}

view Destinations(plant: Plant, place: Place) {
  for position, group in morning.current.groups() {
    if place == :loose(position) or place == :pinned(position) { continue }
    <MenuItem disabled={not group.eats(plant)} on.click={changes.pin(plant, place, position)}>
      <span class="swatch animal-{group.animal.name}"></span>
      if group.eats(plant) { "Pin to {group.name}" } else { "Not approved for {group.name}" }
    </MenuItem>
  }
}
