// The day as of which the books are read, which is the end of a month, unless it's their last one
// and that isn't over.
import locale
import time { Date, YearMonth }
import ./library

const replay_pace = 700ms

// None stands for the books' last month, whichever that is.
var chosen: YearMonth? = none

var today = device_date()

pub live months = library.books.months()
pub live position = @months.find_where(month => month == @chosen) else (@months.size - 1)
pub live is_at_end = @position == @months.size - 1

pub live day = if @is_at_end {
  library.books.last_stop(@today)
} else {
  @months[@position].last_day()
}

// A device that doesn't know its time zone goes by UTC.
fn device_date() -> Date { locale.local_date(Clock.now()) else time.date(Clock.now()) }

// The page may be left open overnight. A long timer would run late once the device had slept, so
// this looks as each minute begins.
task follow_the_date {
  loop {
    await sleep(1m - Duration.from_ms(Clock.now().ms().floor_mod(1m.ms())))
    @today = device_date()
  }
}

pub fn go_to(index: Int) {
  replay.stop()
  @chosen = @months.get(index)
}

pub fn go_to_end() {
  replay.stop()
  @chosen = none
}

// Goes on from the chosen month, or starts over if that's the last one.
pub action replay() {
  skip if running

  if @is_at_end { @chosen = @months.first() }
  while not @is_at_end {
    await sleep(replay_pace)
    @chosen = @months.get(@position + 1)
  }
}
