// Turns the forecaster's hourly weather into the weather of each minute.
import ./day { minutes_per_day }
import ./scenario { WeatherDay }

pub data Weather { outdoor: F32, sun: F32 } where outdoor.is_finite() and sun.is_finite()

pub type Day = List<Weather> where it.size == minutes_per_day

// Draws a straight line from each hour to the next. The last hour leads to the next day's first, or
// stays level if the forecast ends there.
pub fn by_minute(today: WeatherDay, tomorrow: WeatherDay?) -> Day {
  midnight = if tomorrow is some(next) { on_the_hour(next, 0) } else { on_the_hour(today, 23) }
  List.filled_by(minutes_per_day, minute => {
    hour = minute / 60
    from = on_the_hour(today, hour)
    to = if hour < 23 { on_the_hour(today, hour + 1) } else { midnight }
    share = F32(minute % 60) / 60.0
    Weather {
      outdoor: from.outdoor + (to.outdoor - from.outdoor) * share,
      sun: from.sun + (to.sun - from.sun) * share,
    }
  })
}

fn on_the_hour(forecast: WeatherDay, hour: Int) -> Weather {
  Weather { outdoor: F32(forecast.outdoor_f[hour]), sun: F32(forecast.sun_w_per_m2[hour]) }
}

test "each minute lies between its hour and the next" {
  var today = WeatherDay { outdoor_f: [80.0; 24], sun_w_per_m2: [0.0; 24] }
  today.outdoor_f[12] = 100.0
  today.sun_w_per_m2[13] = 600.0
  tomorrow = WeatherDay { ..today, outdoor_f: [90.0; 24] }
  minutes = by_minute(today, tomorrow)
  expect minutes[12 * 60] == Weather { outdoor: 100.0, sun: 0.0 }
  expect minutes[12 * 60 + 15] == Weather { outdoor: 95.0, sun: 150.0 }
  expect minutes[23 * 60 + 30].outdoor == 85.0
  expect by_minute(today, none)[23 * 60 + 30].outdoor == 80.0
}
