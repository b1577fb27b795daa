// Days, as the store counts them.
import settings
import time { Date }
import tzdata
import zone { Zone }

// A day that a caller sends. The range leaves room to count forward from any of them.
pub type Day = Date where 2000 <= it.year <= 2999, "must be in the years 2000 to 2999"

pub fn zone_from_settings() -> Zone {
  settings.parsed("STORE_TIME_ZONE", name => tzdata.load(name), "a zone such as Europe/London")
    else Zone.new_utc()
}

pub fn today() -> Date { settings.Given<Zone>.get().to_local(Clock.now()).date }

pub fn days_after(day: Date, days: Int) -> Date {
  day.plus_days(days) else panic("the store's days are long before the year 9999")
}
