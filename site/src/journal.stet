// What has happened in this game, and when. Every animation is worked out from this.
import ./rules/game { Event }

pub data Entry { event: Event, ms: F64 }
pub data Journal { entries: List<Entry> = [], now_ms: F64 = 0.0 }

pub fn Journal.record(edit self, events: [Event]) {
  for event in events { @entries.push(Entry { event, ms: @now_ms }) }
}

pub fn Journal.seconds_since(self, entry: Entry) -> F64 { (@now_ms - entry.ms) / 1000.0 }

pub fn Journal.seconds_since_press(self) -> F64? {
  press = try @entries.last_where(entry => {
    entry.event is :pulled(_) | :put_back(_) | :lifted(_) | :too_hot(_) | :hemmed_in(_) | :missed
  })

  @seconds_since(press)
}
