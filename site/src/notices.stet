// The notices at the top of a morning that's late or early, and what each offers to do about it.
import locale
import ./changes
import ./clock
import ./controls
import ./morning
import ./timing

// The page never logs a morning by itself, since it can't know that the split was really used.
pub view LateNotice() {
  if morning.current.timing(clock.today) == :late {
    <div class="alert warning late">
      <p>
        "This is still the split for {locale.date(morning.current.date, style: :month_and_day)}."
      </p>
      if not timing.is_too_late_to_log(morning.current.date, clock.today) {
        <button on.click={controls.finish()}>"Log it and start today"</button>
      }
      <button
        disabled={morning.current.delivery().total() == 0}
        on.click={changes.redate_without_asking()}
      >
        "This is today’s delivery"
      </button>
      <button on.click={controls.skip_to_today()}>"Skip to today"</button>
    </div>
  }
}

// This shows after every ordinary finish, so it doesn't look like a warning.
pub view EarlyNotice() {
  if morning.current.timing(clock.today) == :early {
    <div class="early">
      <p class="muted">"This morning is dated after today."</p>
      <button class="small" on.click={controls.ask_then_redate()}>
        "This is today’s delivery"
      </button>
    </div>
  }
}
