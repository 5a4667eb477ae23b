// Today's date on this device.
import locale
import time { Date }

// This is for drawing, and may be five minutes behind. A press goes by `device_date`.
pub var today = device_date()

// A tab may be left open overnight.
task follow_the_date {
  loop {
    await sleep(5m)
    if device_date() != @today { @today = device_date() }
  }
}

pub fn device_date() -> Date { locale.local_date(Clock.now()) else time.date(Clock.now()) }
