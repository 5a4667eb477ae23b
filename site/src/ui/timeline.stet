// Six weeks of absences as bars, with the meetings as stripes across them.
import icons { Icon }
import time { Date }
import ../calendar
import ../model/occasion { Absence }
import ../store
import ./dates { span_text }
import ./people { list_color }
import ./wording { obstacle_text }

const days_shown = 42

pub view Timeline(on.open: Int) {
  var first = calendar.today.monday()
  live last = later(@first, days_shown - 1)
  live absences = store.council.absences.filter(it => it.from <= @last and @first <= it.to)
  live people = store.roll.people.filter(person => @absences.any(it => it.person == person.id))
  live meeting_days = Set.of(store.council.meetings.all.map((_, meeting) => meeting.notice.day))

  <div class="card stack wide-only">
    <div class="row">
      <h2>{span_text(@first, @last)}</h2>
      <small class="key muted end">"Meeting"</small>
      <button class="ghost icon" aria-label="Earlier weeks" on.click={@first = later(@first, -28)}>
        <Icon name={icons.chevron_left}/>
      </button>
      <button class="ghost icon" aria-label="Later weeks" on.click={@first = later(@first, 28)}>
        <Icon name={icons.chevron_right}/>
      </button>
    </div>
    <div class="chart">
      <div class="days" aria-hidden="true">
        for day in @first.through(@last) key day {
          <span
            class.weekend={day.weekday() >= 6}
            class.today={day == calendar.today}
            class.meets={@meeting_days.has(day)}
          >
            "{day.day}"
          </span>
        }
      </div>
      for person in @people {
        <div class="lane list-{list_color(store.roll, person.list)}">
          <span class="name">{person.details.name}</span>
          <div class="track">
            for absence in @absences if absence.person == person.id {
              <Bar
                name={person.details.name}
                absence={absence}
                first={@first}
                on.click={on.open(absence.id)}
              />
            }
          </div>
        </div>
      }
      if @people.is_empty() { <p class="lane muted">"Nobody is absent."</p> }
    </div>
  </div>
}

view Bar(name: Str, absence: Absence, first: Date, ...button) {
  live start = max(days_between(first, absence.from), 0)
  live end = min(days_between(first, absence.to) + 1, days_shown)
  live summary = obstacle_text(:absent(absence))

  <button
    class="plain bar"
    aria-label="{name}: {@summary}"
    data-tip={@summary}
    style.left="{percent(@start)}%"
    style.width="{percent(@end - @start)}%"
    ...
  >
    {absence.excuse.label}
  </button>
}

fn percent(days: Int) -> F64 { (F64(days) * 10_000.0 / F64(days_shown)).round() / 100.0 }

fn days_between(from: Date, to: Date) -> Int { to.day_number() - from.day_number() }

fn later(day: Date, days: Int) -> Date { day.plus_days(days) else day }
