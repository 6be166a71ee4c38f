// Counts where a ranked group's runs end, as its stretches are passed in their old order.

// How often the ranks fall from one stretch to the next, and how often they rise. A fall ends a
// run, and a rise ends a backward run.
internal data Slopes { falls: Int = 0, rises: Int = 0 }

// Unsigned ranks take fewer instructions to count.
internal inline fn Slopes.count(edit self, previous: u64, next: u64) {
  @falls += Int(next < previous)
  @rises += Int(next > previous)
}

internal fn Slopes.plus(self, other: Slopes) -> Slopes {
  Slopes { falls: @falls + other.falls, rises: @rises + other.rises }
}
