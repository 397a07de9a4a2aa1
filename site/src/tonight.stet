// Tonight's show, which goes by the player's own date.
import locale
import time
import ./rules/program { nightly }
import ./rules/shows { Bill }

pub var bill = bill_for_today()

fn bill_for_today() -> Bill {
  nightly(locale.local_date(Clock.now()) else time.date(Clock.now()))
}

// A tab may be left open overnight.
task watch_the_date {
  loop {
    await sleep(10m)
    @bill = bill_for_today()
  }
}
