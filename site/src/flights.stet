// Flies each newly dealt bundle to its pile. The bundle is already in its place, so a flight that's
// cut short does no harm.
import browser
import page
import ./arrivals { Arrival }
import ./morning
import ./pile { Pile }
import ./replay

const flight_ms = 600
const longest_wait_ms = 1200

var landed: List<Pile> = []

// Treats every bundle as having landed, for when the keeper has carried one there herself.
pub fn skip() { @landed = replay.shown.piles }

task fly_new_bundles {
  restart on replay.shown

  coming = arrivals.between(@landed, replay.shown.piles)
  skip()
  if Window.matches_media("(prefers-reduced-motion: reduce)") { return }
  await next_draw()
  for index, arrival in coming { fly(arrival, index * min(70, longest_wait_ms / coming.size)) }
}

fn fly(arrival: Arrival, delay_ms: Int) {
  source = if arrival.from is some(position) {
    "#heap-{position}"
  } else if replay.shown.is_all_from_store(arrival.plant, morning.good_in_store) {
    "#shelf-{arrival.plant.name}"
  } else {
    "#crate-{arrival.plant.name}"
  }

  from = page.rect(source) else return
  bundle = document.query_selector("#bundle-{arrival.plant.name}-{arrival.to}-{arrival.number}")
    else return
  to = bundle.get_bounding_client_rect()
  x = from.x + from.width / 2.0 - (to.x + to.width / 2.0)
  y = from.y + from.height / 2.0 - (to.y + to.height / 2.0)

  path = [
    Keyframe(transform: "translate({x}px, {y}px) rotate(-50deg) scale(0)"),
    Keyframe(transform: "translate({x * 0.55}px, {y * 0.55 - 70.0}px) rotate(-20deg) scale(1.3)"),
    Keyframe(transform: "none"),
  ]
  _ = bundle.animate(
    path,
    duration: flight_ms,
    delay: delay_ms,
    easing: "ease-in-out",
    fill: :backwards,
  )
}
