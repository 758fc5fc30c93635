// The dialog for adding bundles to the cold store.
import time { Date }
import widgets/dialog { AlertDialog }
import ./changes
import ./crates
import ./morning
import ./plants { Plant }
import ./store { Lot, Stored }

pub view StoreForm(on.close) {
  var plant = Plant.willow
  var came: Date? = morning.current.date.plus_days(-1)
  var count = ""
  var was_submitted = false

  fn submit() {
    @was_submitted = true
    if check(@plant, @came, @count) is :fine(lot) and changes.set_stored(lot) { on.close() }
  }

  <AlertDialog aria-labelledby="store-form-title" on.close={on.close()}>
    <form on.submit={submit()}>
      <h2 id="store-form-title">"Add bundles to the store"</h2>
      <label>
        "Plant"
        <select value={edit @plant}>
          for choice in Plant.all { <option value={choice.name}>{choice.title}</option> }
        </select>
      </label>
      <label>"Day they came" <input type="date" value={edit @came}/></label>
      <label>
        "Bundles to add" <input inputmode="numeric" autocomplete="off" value={edit @count}/>
      </label>
      if @was_submitted and check(@plant, @came, @count) is :refused(problem) {
        <p class="alert danger" role="alert">{problem}</p>
      }
      <footer>
        <button type="button" on.click={on.close()}>"Cancel"</button>
        <button class="primary">"Add and reshare"</button>
      </footer>
    </form>
  </AlertDialog>
}

// A fine lot has the bundles that were stored for its day already, and the new ones.
type Checked = fine(Lot) | refused(Text)

fn check(plant: Plant, chosen: Date?, typed: Str) -> Checked {
  came = chosen else return :refused(changes.days_that_can_be_stored())
  if came >= morning.current.date { return :refused(changes.days_that_can_be_stored()) }

  had = morning.current.store.count(plant, came)
  if crates.read_number(typed) is some(added) and Stored.of(had + added) is some(count) {
    return :fine(Lot { plant, came, count })
  }

  reason = if had > 0 { ", since the store has {had} {plant.name} of that day" } else { "" }
  :refused("Enter a whole number from 0 to {999 - had}{reason}.")
}
