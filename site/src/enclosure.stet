// A group's enclosure, with its pile of leaves.
import icons { Icon }
import ./bundle { Bundle }
import ./group_form { GroupForm }
import ./hand
import ./heap { Spot }
import ./pile { Pile }
import ./replay
import ./shown_notes
import ./yard { Place }

pub view Enclosure(pile: Pile, position: Size) {
  var is_editing = false

  group = pile.group

  <article
    id="pen-{position}"
    class="pen animal-{group.animal.name}"
    class.refuses={hand.dragged is some(dragged) and not group.eats(dragged.plant)}
    class.target={hand.target == position or replay.scene?.served == position}
    aria-label={group.name}
  >
    <div class="scene">
      <header>
        <h2>{group.name}</h2>
        <p class="score" class.full={not pile.is_short()}>
          <b>{pile.total()}</b>" of {pile.wants()}"
        </p>
      </header>
      <img class="animal" src="/animals/{group.animal.name}.svg" alt=""/>
      <Leaves pile={pile} position={position}/>
      if hand.dragged is some(dragged) and not group.eats(dragged.plant) {
        <p class="refusal">"{dragged.plant.title} isn’t approved"</p>
      }
    </div>
    if not replay.is_open and shown_notes.for_group(group.id) is some(note) {
      <p class="note">{note}</p>
    }
    <footer>
      <p class="diet">
        if group.is_made_up { "Made-up diet: " } else { "Approved: " }
        <b>{group.approved.map(plant => plant.name).join(", ")}</b>
      </p>
      <button class="ghost small" aria-label="Edit {group.name}" on.click={@is_editing = true}>
        <Icon name={icons.pencil}/>"Edit"
      </button>
    </footer>
  </article>
  if @is_editing {
    <GroupForm key={group.id} original={copy group} on.close={@is_editing = false}/>
  }
}

pub view EmptyPlot() {
  var is_adding = false

  <button class="ghost plot" on.click={@is_adding = true}>
    <Icon name={icons.plus}/>"Add a group"
  </button>
  if @is_adding {
    <GroupForm key="new" original={none} on.close={@is_adding = false}/>
  }
}

view Leaves(pile: Pile, position: Size) {
  live stack = heap.stack(pile)

  <div class="heap" id="heap-{position}" tabindex="-1">
    for i, gap in @stack.gaps key i {
      <At spot={gap}><img class="gap" src="/plants/missing.svg" alt=""/></At>
    }
    for stacked in @stack.bundles key (stacked.plant, stacked.number) {
      (plant, number) = (stacked.plant, stacked.number)
      <At spot={stacked.spot} id="bundle-{plant.name}-{position}-{number}">
        <Bundle
          plant={plant}
          place={if stacked.is_pinned { Place.pinned(position) } else { Place.loose(position) }}
          name="{plant.title} {number} for {pile.group.name}{if stacked.is_pinned { ", pinned" } else { "" }}"
          is_first={number == 1 or number == pile.pinned.count(plant) + 1}
        />
      </At>
    }
  </div>
}

view At(spot: Spot, children: view(), ...div) {
  <div
    class="spot"
    style.left="{spot.left}%"
    style.bottom="{spot.bottom}%"
    style.width="{spot.width}%"
    ...
  >
    children()
  </div>
}
