// The bundle that's being dragged to an enclosure.
import browser
import extra/sortable/dragging
import ./changes
import ./flights
import ./morning
import ./plants { Plant }
import ./yard { Place }

pub data Dragged { plant: Plant, from: Place }

pub var dragged: Dragged? = none

// The position of the enclosure that the bundle is over.
pub var target: Size? = none

live drag = dragging.drag<Dragged>(
  on.lift: lift(value),
  on.follow: aim(),
  on.drop: put_down(),
  on.cancel: let_go(),
)

pub fn press(pressed: Dragged, handle: EventHandle) { @drag.begin(pressed, handle) }

fn lift(lifted: Dragged) {
  @dragged = lifted
  aim()

  // Otherwise letting go over the same bundle would be a click, and open its menu.
  @drag.capture_in(document.body)
}

fn aim() {
  @target = none
  pen = document.element_from_point(@drag.pointer.x, @drag.pointer.y)?.closest(".pen") else return
  for position in 0..morning.current.split.yard.piles.size {
    if pen.id == "pen-{position}" { @target = position }
  }
}

fn put_down() {
  if @dragged is some(dragged) and @target is some(target) {
    changes.pin(dragged.plant, dragged.from, target)
  }

  flights.skip()
  let_go()
}

pub fn let_go() {
  @drag.stop()
  @dragged = none
  @target = none
}

// If another tab changes the piles, the place that the bundle came from may mean something else.
task let_go_at_a_change {
  restart on morning.current

  if @dragged is not none { let_go() }
}

task scroll_while_dragged {
  run while @dragged is not none

  var last_frame = await Window.next_frame()
  loop {
    now = await Window.next_frame()
    @drag.scroll_near_edges(document.body, now - last_frame)
    aim()
    last_frame = now
  }
}

pub view DraggedBundle() {
  if @dragged is some(dragged) {
    <img
      class="dragged"
      src="/plants/{dragged.plant.name}.svg"
      alt=""
      style.left="{@drag.pointer.x}px"
      style.top="{@drag.pointer.y}px"
    />
  }
}
