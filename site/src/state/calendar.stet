// The reader's date, which moves on if the page is left open overnight.
import locale
import time { Date }

pub var today = local_today()

fn local_today() -> Date { locale.local_date(Clock.now()) else time.date(Clock.now()) }

task follow_the_clock {
  loop {
    await sleep(1m)
    @today = local_today()
  }
}
