// How fast a station may talk.

const max_remarks = 10
const window = 30s

// When a station's latest remarks were made. Those that it started with are kept apart from its
// own, so that they aren't handed on twice when it leaves.
pub data Pace { own: List<MonotonicTime> = [], inherited: List<MonotonicTime> = [] }

// The remarks that still count.
pub fn recent(times: [MonotonicTime], now: MonotonicTime) -> List<MonotonicTime> {
  times.filter(made => now - made < window)
}

// How many remarks of the last 30 seconds count against the station.
pub spec fn Pace.count_at(self, now: MonotonicTime) -> Int {
  @own.count(made => now - made < 30s) + @inherited.count(made => now - made < 30s)
}

pub fn Pace.allows_remark(self, now: MonotonicTime) -> Bool {
  claim result == (@count_at(now) < 10)

  recent(@own, now).size + recent(@inherited, now).size < max_remarks
}

pub fn Pace.after_remark(self, now: MonotonicTime) -> Pace {
  Pace { ..self, own: recent(@own, now) + [now] }
}
