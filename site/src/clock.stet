// Today's date, where the keeper is.
import locale
import time { Date }

// The date when the clock was last read, which may be up to 15 minutes ago.
pub var today = local_today()

// Brings `today` up to date, and returns it.
pub fn read() -> ignorable Date {
  claim local_today returned result

  date = local_today()
  @today = date
  date
}

fn local_today() -> Date { locale.local_date(Clock.now()) else time.date(Clock.now()) }

// The page may be left open overnight.
task follow_the_date {
  loop {
    await sleep(15m)
    read()
  }
}
