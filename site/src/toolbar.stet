// What can be done to the whole split. It stays in view while the enclosures scroll.
import icons { Icon }
import ./changes
import ./controls
import ./morning
import ./replay
import ./split { Split }
import ./steady { Steady }
import ./wording { bundles }

pub view Toolbar() {
  live pins = morning.current.split.pin_count()

  <div class="toolbar" tabindex="-1">
    <div class="advice">
      <Steady
        role="status"
        text={replay.scene?.caption else advice(morning.current.split).words(@pins)}
        room_for={Advice.all.map(it => it.words(@pins))}
      />
    </div>
    <div class="row">
      if replay.is_open {
        <ReplayControls/>
      } else {
        <SplitControls shared={morning.current.split}/>
      }
    </div>
  </div>
}

// Whether a reshare would change the size of any pile, and not just its mix of plants.
fn is_uneven(shared: Split) -> Bool { shared.reshared(morning.stock).totals() != shared.totals() }

type Advice = no_groups | empty_van | uneven | other_mix | pinned_fairly | dealt

fn advice(shared: Split) -> Advice {
  if shared.yard.piles.is_empty() { return :no_groups }
  if is_uneven(shared) { return :uneven }
  if shared.reshared(morning.stock) != shared { return :other_mix }
  if shared.pin_count() > 0 { return :pinned_fairly }
  if morning.current.delivery().total() == 0 { :empty_van } else { :dealt }
}

fn Advice.words(self, pin_count: Int) -> Text {
  pins = "{bundles(pin_count)} pinned."
  match self {
    :no_groups => "There’s nobody to feed. Add a group to begin."
    :empty_van => "The van is empty. Enter the bundles that came."
    :uneven => "{pins} A reshare would move some of the rest."
    :other_mix => "{pins} A reshare would only change the mix of plants."
    :pinned_fairly => "{pins} The rest are shared fairly."
    :dealt => "The worst-served were fed first. Press or drag any bundle to pin it."
  }
}

view SplitControls(shared: Split) {
  live can_reshare = shared.reshared(morning.stock) != shared
  live should_reshare = is_uneven(shared)
  live was_any_dealt = shared.yard.piles.any(pile => pile.loose.total() > 0)

  if shared.pin_count() > 0 {
    <button class="ghost" on.click={changes.unpin_all()}>
      <Icon name={icons.pin_off}/>"Unpin all"
    </button>
  }

  // A replay ends at a fresh deal, so it's only offered when that's what is on the page.
  <button disabled={@can_reshare or not @was_any_dealt} on.click={replay.open()}>
    <Icon name={icons.play}/>"Watch the deal"
  </button>
  <button class.primary={@should_reshare} disabled={not @can_reshare} on.click={changes.reshare()}>
    <Icon name={icons.shuffle}/>"Reshare the rest"
  </button>
  <button class.primary={not @should_reshare} on.click={controls.finish()}>
    <Icon name={icons.check}/>"Finish the morning"
  </button>
}

view ReplayControls() {
  <button
    class="icon"
    autofocus
    aria-label={if replay.is_playing { "Pause" } else { "Play" }}
    on.click={replay.play_or_pause()}
  >
    <Icon name={if replay.is_playing { icons.pause } else { icons.play }}/>
  </button>
  <input
    type="range"
    aria-label="Bundles dealt"
    min="0"
    max={replay.scenes.size - 1}
    value={replay.turn}
    on.input={replay.go_to(value)}
  />
  <button on.click={replay.close()}>"Stop watching"</button>
}
