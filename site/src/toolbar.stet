// What can be done to the whole split. It stays in view while the enclosures scroll.
import icons { Icon }
import ./morning
import ./wording { bundles }

pub view Toolbar() {
  live pins = morning.current.split.pin_count()

  <div class="toolbar" tabindex="-1">
    <p role="status" id="advice">{advice(@pins, morning.can_reshare)}</p>
    <div class="row">
      if @pins > 0 {
        <button class="ghost" on.click={morning.unpin_all()}>
          <Icon name={icons.pin_off}/>"Unpin all"
        </button>
      }
      <button
        class.primary={morning.can_reshare}
        disabled={not morning.can_reshare}
        on.click={morning.reshare()}
      >
        <Icon name={icons.shuffle}/>"Reshare the rest"
      </button>
      <button class.primary={not morning.can_reshare} on.click={morning.finish()}>
        <Icon name={icons.check}/>"Finish the morning"
      </button>
    </div>
  </div>
}

fn advice(pins: Int, can_reshare: Bool) -> Text {
  if can_reshare {
    return "{bundles(pins)} pinned. A reshare would move some of the rest."
  }

  if pins > 0 { return "{bundles(pins)} pinned. The rest are shared fairly." }
  "Every bundle is shared fairly. Press or drag any one to pin it by hand."
}
