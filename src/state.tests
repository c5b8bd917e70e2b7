import ./calendar { as_date, monday, tuesday }
import ./hours { ClockTime, Weekday }

fn weekly(day: Weekday, from_hour: Int, until_hour: Int) -> Hours {
  Hours {
    days: [day],
    from: ClockTime { minute: from_hour * 60 },
    until: ClockTime { minute: until_hour * 60 },
  }
}

test "a plant's hours are sorted and joined, and a closed date has none" {
  var plant = Plant {
    place: "ennis",
    hours: [weekly(:mon, 14, 16), weekly(:mon, 8, 12), weekly(:mon, 9, 10), weekly(:mon, 12, 13)],
    daily_liters: 1,
    unload_minutes: 1,
  }

  expect plant.windows_on(as_date(monday))
    == [Window { from: 8 * 60, until: 13 * 60 }, Window { from: 14 * 60, until: 16 * 60 }]
  expect plant.windows_on(as_date(tuesday)).is_empty()
  plant.closed_on = [as_date(monday)]
  expect plant.windows_on(as_date(monday)).is_empty()
}
