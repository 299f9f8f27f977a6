// What a frontend can tune.

pub type Count = Size where it >= 1

pub data Settings {
  // The most suppliers that are asked at once.
  wave_size: Count = 8,

  // How long to wait for a wave's answers before asking more suppliers.
  wave_gap: Duration = 150ms,

  // The least time between a page and an update to it. It doesn't hold up the final page, one that
  // a refresh or a more brings, or an update to an empty page.
  update_gap: Duration = 750ms,

  // How long before the deadline the first page is due, to allow for a timer that fires late.
  timer_margin: Duration = 20ms,

  // The part of a page that isn't worth asking or waiting for. Higher rows are larger parts. At 0,
  // a search asks everyone that it can afford, and waits for them all.
  tolerance: F64 = 0.05,

  // After how many searches on a route without a result from it a supplier gets another chance.
  probe_after: Count = 100,

  // How many routes to remember. The one that was searched longest ago is forgotten first.
  max_routes: Count = 10_000,

  // A supplier whose first question fails in less than this time is asked once more, if the budget
  // can pay for that. At 0, nobody is asked twice.
  retry_window: Duration = 0s,
}
  where wave_gap > 0s, "the wave gap has to be positive",
    update_gap >= 0s and timer_margin >= 0s, "a gap or a margin can't be negative",
    retry_window >= 0s, "the retry window can't be negative",
    0.0 <= tolerance <= 1.0, "the tolerance has to be from 0 to 1"
