// The zoo that the page has saved, how a change to it is saved, and Undo.
import storage
import extra/undo
import ./clock
import ./made_up
import ./refuse
import ./zoo { Zoo }

pub var history = undo.History<Zoo>.new()

live saved = storage.slot("zoo", made_up.zoo_on(clock.today), on.outside_change: @history.clear())

pub live current: Zoo = @saved.value
pub live is_save_unreadable = @saved.is_unreadable
pub live stock = @current.stock()
pub live good_in_store = @stock.good()

// A sleeping device runs no timers, and a frozen tab doesn't hear the others.
task catch_up_on_return {
  loop {
    await Window.wait_for(["focus", "visibilitychange"])
    clock.read()
    @saved.read_again()
  }
}

// Whether the zoo that the keeper has seen is still the one that's saved. If it isn't, she's shown
// the newer one, since what she asked for may mean something else there.
pub fn is_latest(take seen: Zoo) -> Bool {
  @saved.read_again()
  if @current == seen { return true }
  refuse.because("Another tab had changed the zoo, so that wasn’t done. This is the latest.")
  false
}

// If the change fails, nothing is saved. Returns false if another tab got there first.
fn save<E>(make_change: fn(edit Zoo) fails E) -> ignorable Bool fails E {
  if not is_latest(@current) { return false }
  var changed = copy @current
  make_change(edit changed)
  if changed != @current { @saved.set(changed) }
  true
}

// Saves a change that Undo can take back.
pub fn change<E>(make_change: fn(edit Zoo) fails E) -> ignorable Bool fails E {
  save(it => @history.change(edit it, make_change))
}

pub fn undo_change() { save(it => @history.undo(edit it)) }

pub fn redo_change() { save(it => @history.redo(edit it)) }
