// The dialog for adding a group, or changing its diet.
import unicode
import widgets/dialog { AlertDialog }
import ./changes
import ./group { Animal, Group, Wanted }
import ./morning
import ./plants { Plant }
import ./wording { plant_list }

// `original` is none for a new group.
pub view GroupForm(original: Group?, on.close) {
  var name: Text = original?.name else ""
  var animal: Animal = original?.animal else :elephant
  var wants: Wanted? = original?.wants
  var approved: List<Plant> = original?.approved else []
  var is_made_up = original?.is_made_up else false
  var was_submitted = false
  var last_seen: Group? = original

  live title = if original is some(known) { "Edit {known.name}" } else { "Add a group" }
  live others = morning.current.groups().filter(other => other.id != original?.id)
  live problem = find_problem(@name, @wants, @approved, @others)

  // If another tab changes the group, each field that she has left alone follows it.
  task follow_the_group {
    restart on original

    (some(before), some(now)) = (@last_seen, original) else return
    if @name == before.name { @name = now.name }
    if @animal == before.animal { @animal = now.animal }
    if @wants == before.wants { @wants = now.wants }
    if @is_made_up == before.is_made_up { @is_made_up = now.is_made_up }
    @approved = Plant.all.filter(plant => {
      is_ticked = @approved.has(plant)
      if is_ticked == before.eats(plant) { now.eats(plant) } else { is_ticked }
    })

    @last_seen = original
  }

  fn submit() {
    @was_submitted = true
    if @problem is not none { return }
    is_saved = changes.save_group(Group {
      id: original?.id else morning.current.next_group_id,
      name: unicode.trim(@name),
      animal: @animal,
      wants: @wants else return,
      approved: @approved,
      is_made_up: @is_made_up,
    })

    if is_saved { on.close() }
  }

  fn remove(id: Int) {
    on.close()
    changes.remove_group(id)
  }

  // A plain Dialog would throw her entries away at a click beside it.
  <AlertDialog aria-labelledby="group-title" on.close={on.close()}>
    <form on.submit={submit()}>
      <h2 id="group-title">{@title}</h2>
      <label>"Name" <input autocomplete="off" value={edit @name}/></label>
      <label>"Bundles wanted each day" <input inputmode="numeric" value={edit @wants}/></label>
      <PlantChoices approved={edit @approved}/>
      if original is some(known) {
        <Warnings id={known.id} approved={@approved}/>
        if known.is_made_up {
          <label>
            <input type="checkbox" checked={edit @is_made_up}/>"Label this diet as made up"
          </label>
        }
      }
      <AnimalChoices animal={edit @animal}/>
      if @was_submitted and @problem is some(problem) {
        <p class="alert danger" role="alert">{problem}</p>
      }
      <footer>
        if original is some(known) {
          <button type="button" class="ghost danger remove" on.click={remove(known.id)}>
            "Remove"
          </button>
        }
        <button type="button" on.click={on.close()}>"Cancel"</button>
        <button class="primary">"Save and reshare"</button>
      </footer>
    </form>
  </AlertDialog>
}

fn find_problem(name: Str, wants: Wanted?, approved: [Plant], others: [Group]) -> Text? {
  if unicode.trim(name).is_empty() { return "Give the group a name." }
  if others.any(other => unicode.name_key(other.name) == unicode.name_key(name)) {
    return "Another group has that name."
  }

  if wants is none { return "Say how many bundles it wants, from 1 to 99." }
  if approved.is_empty() { return "Approve at least one plant." }
  none
}

view PlantChoices(edit approved: List<Plant>) {
  fn set(plant: Plant, is_approved: Bool) {
    @approved =
      Plant.all.filter(other => if other == plant { is_approved } else { @approved.has(other) })
  }

  <fieldset>
    <legend>"Approved plants"</legend>
    <div class="plants">
      for plant in Plant.all {
        <label>
          <input type="checkbox" checked={@approved.has(plant)} on.change={set(plant, checked)}/>
          <img src="/plants/{plant.name}.svg" alt=""/>
          {plant.title}
        </label>
      }
    </div>
  </fieldset>
}

// What saving would undo of this morning's work.
view Warnings(id: Int, approved: [Plant]) {
  pile = morning.current.split.yard.piles.first_where(it => it.group.id == id) else return
  lost = Plant.all.filter(plant => pile.pinned.count(plant) > 0 and not approved.has(plant))

  if not lost.is_empty() {
    <p class="alert warning">"Saving takes back the {plant_list(lost)} that you pinned here."</p>
  }
  if pile.lowered is some(amount) {
    <p class="alert warning">"Saving ends this morning’s lower amount of {amount}."</p>
  }
}

view AnimalChoices(edit animal: Animal) {
  <fieldset>
    <legend>"Picture"</legend>
    <div class="portraits">
      for choice in Animal.all {
        <label class="animal-{choice.name}">
          <input
            type="radio"
            name="animal"
            aria-label={choice.title}
            checked={@animal == choice}
            on.change={@animal = choice}
          />
          <img src="/animals/{choice.name}.svg" alt=""/>
        </label>
      }
    </div>
  </fieldset>
}
