// Puts the page together, and claims what has to hold of every control.
import icons { Icon }
import locale
import extra/undo
import widgets/dialog
import widgets/shortcuts { Command }
import widgets/toasts
import widgets/tooltips
import ./about { About }
import ./asking
import ./clock
import ./cold_store { ColdStore }
import ./controls
import ./copied_notes
import ./crates
import ./enclosure { EmptyPlot, Enclosure }
import ./hand
import ./logbook { Logbook }
import ./morning
import ./notices { EarlyNotice, LateNotice }
import ./replay
import ./shown_notes
import ./toolbar { Toolbar }
import ./van { Tally, Van }
import ./zoo { Zoo }

// No handler, not even one that's added later, saves without looking for another tab's work.
claim never uses Storage.set except [morning.save]

// Nor does one log a morning without checking that each crate shows the count that's saved.
claim before Zoo.finish_morning {
  crates.leave_all called and crates.first_unsaved returned none
}

// Nor without the keeper's yes, if it isn't today's or the van is empty. A yes is only good for the
// zoo and the day that she was asked about.
claim before Zoo.finish_morning {
  any asking.may_go_ahead(seen, question) returned true {
    question is not none or (seen.zoo.date == seen.today and seen.zoo.delivery().total() > 0)
  }
}

// Undo takes back no change while a crate shows a number that isn't saved.
claim before undo.History.undo {
  crates.leave_all called and crates.first_unsaved returned none
}

// Copying the notes and handing back both go by the clock, and not by a date that the page
// remembers from last night.
claim before Clipboard.write {
  any Zoo.errands(_, date) returned some(_) { clock.local_today returned date }
}

claim before Zoo.hand_back(_, _, _, today) { clock.local_today returned today }

type Shortcut = undo | redo | let_go

live commands = [
  Command { id: Shortcut.undo, label: "Undo", keys: "mod+z" },
  Command { id: Shortcut.redo, label: "Redo", keys: "mod+shift+z" },
  Command { id: Shortcut.let_go, label: "Put the bundle back", keys: "escape" },
]

fn run(shortcut: Shortcut) {
  match shortcut {
    :undo => controls.go_back()
    :redo => controls.go_forward()
    :let_go => hand.let_go()
  }
}

view Page() {
  var listener = shortcuts.Listener()

  <main
    on.keydown={if @listener.press(event, @commands) is some(shortcut) { run(shortcut) }}
    on.mousedown={shown_notes.freeze()}
    on.mouseup={shown_notes.unfreeze()}
    on.touchmove={if hand.dragged is not none { event.prevent_default() }}
  >
    <Masthead/>
    if morning.is_save_unreadable {
      <p class="alert danger">"Your saved zoo couldn’t be read, so this is the made-up one."</p>
    }
    <LateNotice/>
    <EarlyNotice/>
    <div class="road">
      <Van yard={replay.shown}/>
      <Tally yard={replay.shown}/>
    </div>
    <ColdStore yard={replay.shown}/>
    <Toolbar/>
    <section class="pens" aria-label="Enclosures" tabindex="-1">
      for position, pile in replay.shown.piles key pile.group.id {
        // allow(old-index): each move is checked again after its menu or question closes.
        <Enclosure pile={pile} position={position}/>
      }
      <EmptyPlot/>
    </section>
    <Logbook/>
    <About/>
    <hand.DraggedBundle/>
    <dialog.ConfirmDialog/>
    <toasts.ToastList/>
    <tooltips.Tooltips/>
  </main>
}

view Masthead() {
  <header>
    <hgroup>
      <h1>"Sharing the Morning’s Branches"</h1>
      <p>{locale.date(morning.current.date, style: :full)}</p>
    </hgroup>
    <div class="row tools">
      <button
        class="ghost icon"
        aria-label="Undo"
        data-tip="Undo"
        disabled={not morning.history.can_undo() and not crates.is_any_typed()}
        on.click={controls.go_back()}
      >
        <Icon name={icons.undo_2}/>
      </button>
      <button
        class="ghost icon"
        aria-label="Redo"
        data-tip="Redo"
        disabled={not morning.history.can_redo()}
        on.click={controls.go_forward()}
      >
        <Icon name={icons.redo_2}/>
      </button>
      <button class="ghost" on.click={copied_notes.copy_to_clipboard()}>
        <Icon name={icons.clipboard_copy}/>"Copy the notes"
      </button>
      <button class="ghost" on.click={controls.start_over()}>
        <Icon name={icons.rotate_ccw}/>"Start over"
      </button>
    </div>
  </header>
}
