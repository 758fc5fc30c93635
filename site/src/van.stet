// The van, where the delivery is entered and its leftovers stay.
import icons { Icon }
import ./bundle { Bundle }
import ./changes
import ./crates
import ./morning
import ./plants { Plant }
import ./replay
import ./steady { Steady }
import ./wording { bundles, plant_list }
import ./yard { Yard }
import ./zoo { Delivered }

// A crate has room to show this many leftovers. Its label has the full count.
const leftovers_shown = 5

live stored = morning.good_in_store.total()

// In the middle of a replay, what's on the van may yet be dealt.
live remainder: Text = if replay.is_open { "on the van" } else { "left over" }

pub view Van(yard: Yard) {
  <section class="van" aria-label="The van">
    <div class="bed">
      for plant in Plant.all {
        delivered = morning.current.delivery().count(plant)
        <Crate plant={plant} delivered={delivered} left={yard.left_of_newest(delivered, plant)}/>
      }
    </div>
    <img class="cab" src="/cab.svg" alt=""/>
    if Plant.all.first_where(plant => crates.is_refused(:delivered(plant))) is some(refused) {
      <p class="alert danger remedy" role="alert">{crates.remedy(:delivered(refused))}</p>
    }
  </section>
}

view Crate(plant: Plant, delivered: Int, left: Int) {
  fn enter(count: Int) {
    crates.put_back(:delivered(plant))
    if Delivered.of(count) is some(valid) { changes.set_delivery(plant, valid) }
  }

  <div class="load" id="crate-{plant.name}">
    <div class="leftovers">
      for number in 1..=min(left, leftovers_shown) {
        <Bundle
          plant={plant}
          place={:leftovers}
          name="Leftover {plant.name} {number}"
          is_first={number == 1}
        />
      }
    </div>
    <div class="crate">
      <h2><img src="/plants/{plant.name}.svg" alt=""/>{plant.title}</h2>
      <div class="stepper">
        <button
          class="icon"
          aria-label="One less {plant.name}"
          disabled={delivered == 0}
          on.click={enter(delivered - 1)}
        >
          <Icon name={icons.minus}/>
        </button>
        <crates.Entry field={:delivered(plant)} label="{plant.title} delivered"/>
        <button
          class="icon"
          aria-label="One more {plant.name}"
          disabled={Delivered.of(delivered + 1) is none}
          on.click={enter(delivered + 1)}
        >
          <Icon name={icons.plus}/>
        </button>
      </div>
      <p class="left">"{left} {@remainder}"</p>
    </div>
  </div>
}

// The sum that always has to come out. Each figure is counted separately.
pub view Tally(yard: Yard) {
  wanted = yard.piles.sum(pile => pile.wants())
  shortfall = yard.piles.sum(pile => pile.shortfall())
  digits = "{yard.supply.total()}".size
  invented = Plant.all.filter(plant => morning.current.is_count_made_up(plant))

  <section class="tally" aria-label="Tally">
    <dl style.--digits={digits} class.with-store={@stored > 0}>
      <div><dt>"delivered"</dt><dd>{morning.current.delivery().total()}</dd></div>
      if @stored > 0 { <div><dt>"from the store"</dt><dd>{@stored}</dd></div> }
      <div class="given"><dt>"given out"</dt><dd>{yard.piles.sum(pile => pile.total())}</dd></div>
      <div>
        <dt>
          {if replay.is_open and @stored > 0 { "not dealt" } else { @remainder }}
        </dt>
        <dd>{yard.left.total()}</dd>
      </div>
    </dl>
    <Steady
      text={demand(wanted, shortfall)}
      room_for={[demand(wanted, 0), demand(wanted, wanted)]}
    />
    <Steady class="muted" text={made_up_label(invented)} room_for={longest_labels}/>
  </section>
}

fn demand(wanted: Int, shortfall: Int) -> Text {
  outcome = if shortfall == 0 { "nobody is short" } else { "are {shortfall} short" }
  "The animals want {bundles(wanted)}, and {outcome}."
}

const longest_labels: List<Text> = [made_up_label(Plant.all), made_up_label([:willow, :bamboo])]

fn made_up_label(invented: [Plant]) -> Text {
  if invented.is_empty() { return "" }
  if invented == Plant.all { return "This delivery is made up. Enter yours on the van." }
  "The {plant_list(invented)} {if invented.size == 1 { "count is" } else { "counts are" }} still made up."
}
