// The cold store, with a crate for each plant and a row in that for each day. No number that's
// entered changes its height, since that would move the toolbar.
import icons { Icon }
import ./bundle { Bundle }
import ./changes
import ./clock
import ./crates { Entry, Field }
import ./dates { day_name, store_day_name }
import ./morning
import ./plants { Plant }
import ./replay
import ./stock { Fate }
import ./store_form { StoreForm }
import ./week
import ./yard { Yard }

// A row has room to show this many of the bundles that stay.
const leftovers_shown = 3

pub view ColdStore(yard: Yard) {
  var is_adding = false

  live fates = morning.stock.fates(yard.given())

  <section class="store" aria-labelledby="store-title">
    <header>
      <div class="title">
        <h2 id="store-title"><Icon name={icons.snowflake}/>"Cold store"</h2>
        if @fates.is_empty() { <p>"Nothing is stored yet."</p> }
      </div>
      <button class="small add" on.click={@is_adding = true}>
        <Icon name={icons.plus}/>"Add bundles"
      </button>
    </header>
    <div class="shelves" tabindex="-1">
      for plant in Plant.all {
        <div class="shelf" id="shelf-{plant.name}">
          <KeepingTime plant={plant}/>
          <ul>
            for fate in @fates.filter(it => it.lot.plant == plant) key fate.lot.came {
              <Row fate={fate}/>
            }
          </ul>
        </div>
      }
    </div>
  </section>
  if @is_adding { <StoreForm on.close={@is_adding = false}/> }
}

view KeepingTime(plant: Plant) {
  fn confirm() {
    crates.put_back(:keeping(plant))
    changes.set_keeping(plant, morning.current.keeping.days(plant))
  }

  current = morning.current
  days = current.keeping.days(plant)
  to_be_stored = if current.is_count_made_up(plant) { 0 } else { current.left_on_the_van(plant) }

  <div class="keeping">
    <h3><img src="/plants/{plant.name}.svg" alt=""/>{plant.title}</h3>
    <label>
      "keeps"
      <Entry field={:keeping(plant)} label="Days that {plant.name} keeps"/>
      <span class="unit">
        {if days == 1 { "day" } else { "days" }}
      </span>
    </label>
    <div class="remark">
      if current.keeping.is_made_up(plant) {
        <p>"This time is made up."</p>
        <button class="small" aria-label="Confirm how long {plant.name} keeps" on.click={confirm()}>
          "Confirm"
        </button>
      } else if days == 0 and to_be_stored > 0 and not replay.is_open {
        <p class="last-day">"{to_be_stored} left on the van won’t be good tomorrow."</p>
      } else {
        <p>"The van’s is good through {day_name(week.days_after(current.date, days))}."</p>
      }
    </div>
    <Remedy field={:keeping(plant)}/>
  </div>
}

view Row(fate: Fate) {
  lot = fate.lot
  came = store_day_name(lot.came, morning.current.date)
  last_day = week.days_after(lot.came, morning.current.keeping.days(lot.plant))
  is_good = morning.stock.is_good(lot)

  <li class="lot">
    <label>
      <span class="came">{came}</span>
      <Entry field={:stored(lot.plant, lot.came)} label="{lot.plant.title} stored from {came}"/>
    </label>
    <div class="fate">
      <p>"{if is_good { "Good through" } else { "Last day was" }} {day_name(last_day)}"</p>
      if is_good {
        <p><b>"{fate.fetched} to fetch"</b>", {fate.staying.with_noun("stays", "stay")}"</p>
      } else {
        <p><b class.spoiled={fate.spoiled > 0}>"{fate.spoiled} to throw out"</b></p>
      }
      if is_good and last_day < clock.today {
        <p class="last-day">"Past its last day today"</p>
      } else if fate.staying > 0 and morning.stock.days_left(lot) == 0 and not replay.is_open {
        <p class="last-day">"{fate.staying} won’t be good tomorrow"</p>
      }
    </div>
    <div class="staying">
      for number in 1..=min(fate.staying, leftovers_shown) {
        <Bundle
          plant={lot.plant}
          place={:leftovers}
          name="Stored {lot.plant.name} {number} of {came}"
          is_first={number == 1}
        />
      }
    </div>
    <Remedy field={:stored(lot.plant, lot.came)}/>
  </li>
}

view Remedy(field: Field) {
  if crates.is_refused(field) {
    <p class="alert danger remedy" role="alert">{crates.remedy(field)}</p>
  }
}
