fn readings_of(pairs: [(Time, Temperature)]) -> List<Reading> {
  pairs.map(((time, temperature)) => Reading { time, temperature })
}

fn series_of(pairs: [(Time, Temperature)]) -> Series { Series.from_readings(readings_of(pairs)).0 }

test "readings are put in order, and a repeat counts once" {
  (series, disputed) = Series.from_readings(readings_of([(30, 3), (10, 1), (20, 2), (10, 1)]))
  expect series.readings == readings_of([(10, 1), (20, 2), (30, 3)])
  expect disputed.is_empty()
}

test "readings that disagree are all left out, even if most of them agree" {
  (series, disputed) = Series.from_readings(readings_of([(20, 2), (10, 1), (20, 9), (20, 2)]))
  expect series.readings == readings_of([(10, 1)])
  expect disputed == [20]
}

test "each disputed time is listed once, and the times next to it aren't" {
  pairs: List<(Time, Temperature)> = [
    (3, 1),
    (1, 1),
    (2, 5),
    (3, 2),
    (1, 2),
    (2, 5),
    (3, 3),
    (4, 1),
  ]
  expect Series.from_readings(readings_of(pairs)).1 == [1, 3]
}

test "a reading is measured, and a time between two is interpolated" {
  beans = series_of([(1000, 1500), (3000, 1540)])
  expect beans.value_at(1000, 5000) == :measured(1500)
  expect beans.value_at(1001, 5000) == :interpolated(1500)
  expect beans.value_at(2500, 5000) == :interpolated(1530)
  expect beans.value_at(3000, 5000) == :measured(1540)
}

test "nothing is estimated before the first reading or after the last" {
  beans = series_of([(1000, 1500), (3000, 1540)])
  expect beans.value_at(each(0, 999, 3001), 1 << 60) == :unknown
  expect series_of([]).value_at(0, 5000) == :unknown
}

test "a silence is bridged only if the whole of it is short enough" {
  beans = series_of([(1000, 1500), (3000, 1540)])
  time: Time = each(1001, 2000, 2999)
  expect beans.value_at(time, 2000) is :interpolated(_)
  expect beans.value_at(time, 1999) == :unknown
}

test "a reading between two long silences is still shown" {
  expect series_of([(0, 1), (9000, 2), (18000, 3)]).value_at(9000, 0) == :measured(2)
}

test "a tie is rounded to the warmer tenth, whether rising, falling or below zero" {
  expect series_of([(0, 10), (2, 11)]).value_at(1, 2) == :interpolated(11)
  expect series_of([(0, 11), (2, 10)]).value_at(1, 2) == :interpolated(11)
  expect series_of([(0, -11), (2, -10)]).value_at(1, 2) == :interpolated(-10)
}

test "the widest rise over the longest time doesn't overflow" {
  extreme = series_of([(0, -32768), (0xffff_ffff, 32767)])
  expect extreme.value_at(1, 1 << 60) == :interpolated(-32768)
  expect extreme.value_at(0xffff_fffe, 1 << 60) == :interpolated(32767)
}
