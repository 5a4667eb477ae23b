// The council, which is saved in the browser.
import json { Json }
import locale
import storage
import time { Date }
import ./model/council { Council }
import ./model/example { example_council }

data Saved { council: Council, is_example: Bool = false }
Saved is Json

pub var today = local_day()

live slot = storage.slot("council", example_for(@today), area: :unsent)

pub live council = @slot.value.council
pub live roll = @council.roll
pub live is_example = @slot.value.is_example

// A tab may be left open overnight.
task follow_the_date {
  loop {
    await sleep(1m)
    @today = local_day()
  }
}

fn local_day() -> Date { locale.local_date(Clock.now()) else time.date(Clock.now()) }

fn example_for(day: Date) -> Saved { Saved { council: example_council(day), is_example: true } }
