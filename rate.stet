// Decides how many refreshes each picture stays on the screen for, which is called the interval.

part proofs/rate

pub type Count = Int where it >= 1

pub data RateRules {
  // The rate drops one step after a run of this many missed refreshes.
  misses_to_drop: Count = 3,
  // A run of misses ends once this many frames that fit the rate have been shown since the latest.
  good_frames_to_end_run: Count = 6,
  // The rate recovers one step after this many frames in a row with time to spare.
  spare_frames_to_recover: Count = 60,
  // The slowest rate is one frame for this many refreshes. With 1, the rate never drops.
  max_interval: Count = 4,
  // The refreshes in each of the camera's frames. The only intervals are those that divide this or
  // are multiples of it, since any other would film as judder.
  camera_interval: Count = 1,
} where camera_interval % max_interval == 0 or max_interval % camera_interval == 0

pub spec fn RateRules.films_evenly(self, interval: Int) -> Bool {
  interval >= 1 and (@camera_interval % interval == 0 or interval % @camera_interval == 0)
}

// Both intervals film evenly, and none between them does.
pub spec fn RateRules.is_one_step(self, faster: Int, slower: Int) -> Bool {
  faster < slower
    and @films_evenly(faster)
    and @films_evenly(slower)
    and every between in faster + 1..slower { not @films_evenly(between) }
}

// The shortest interval that films evenly and has at least this many refreshes.
pub fn RateRules.first_even_from(self, refreshes: Count) -> Count {
  proved require refreshes <= @max_interval
  claim refreshes <= result <= @max_interval and @films_evenly(result)
  claim every shorter in refreshes..result { not @films_evenly(shorter) }
  claim terminates

  if refreshes >= @camera_interval { return refreshes.round_up(@camera_interval) }
  var interval = refreshes
  while @camera_interval % interval != 0 {
    decreases @camera_interval - interval
    invariant refreshes <= interval <= @camera_interval

    interval += 1
  }

  interval
}

// The interval that a drop leads to. The slowest stays as it is.
pub fn RateRules.slower_than(self, interval: Count) -> Count {
  proved require @films_evenly(interval) and interval <= @max_interval
  claim interval <= result <= @max_interval
  claim if interval < @max_interval { @is_one_step(interval, result) }
  claim terminates

  if interval == @max_interval { interval } else { @first_even_from(interval + 1) }
}

fn RateRules.faster_than(self, interval: Count) -> Count {
  proved require @films_evenly(interval) and interval > 1
  claim @is_one_step(result, interval)

  if interval > @camera_interval { return interval - @camera_interval }
  var faster = interval - 1
  while @camera_interval % faster != 0 { faster -= 1 }
  faster
}

// How a frame that reached the screen compares with the rate.
// - `strained`: its work is too slow to keep this rate up.
// - `kept`: its work fits this rate.
// - `spare`: its work would fit the next faster rate, with room left over.
pub type Effort = strained | kept | spare

pub type Rate {
  pub readonly rules: RateRules,
  // The rate begins here, and recovers no further.
  pub readonly fastest_interval: Count,
  pub readonly interval: Count,
  pub readonly miss_run: Int = 0,
  // The frames that have fit the rate since the latest miss, while its run goes on.
  pub readonly good_frames: Int = 0,
  pub readonly spare_run: Int = 0,
}
  claim @fastest_interval <= @interval <= @rules.max_interval
  claim @rules.films_evenly(@fastest_interval) and @rules.films_evenly(@interval)
  claim 0 <= @miss_run < @rules.misses_to_drop and 0 <= @spare_run < @rules.spare_frames_to_recover
  claim 0 <= @good_frames < @rules.good_frames_to_end_run and (@miss_run > 0 or @good_frames == 0)
  claim every method {
    @rules == old @rules and @fastest_interval == old @fastest_interval
  }

pub fn Rate.new(rules: RateRules, fastest_interval: Count) -> Rate {
  proved require rules.films_evenly(fastest_interval) and fastest_interval <= rules.max_interval

  Rate { rules, fastest_interval, interval: fastest_interval }
}

pub fn Rate.slower_interval(self) -> Count { @rules.slower_than(@interval) }

// The interval that a recovery leads to. The fastest stays as it is.
pub fn Rate.faster_interval(self) -> Count {
  claim @fastest_interval <= result <= @interval
  claim if @interval > @fastest_interval { @rules.is_one_step(result, @interval) }

  if @interval == @fastest_interval { @interval } else { @rules.faster_than(@interval) }
}

// Misses that are reported together lower the rate by one step at most, since they come from a
// single stall, such as a suspended machine.
pub fn Rate.record_misses(edit self, count: Count) {
  spec completes_run = old @miss_run + count >= (old @rules).misses_to_drop

  claim @interval == if completes_run { (old self).slower_interval() } else { old @interval }
  claim @miss_run == if completes_run { 0 } else { old @miss_run + count }
  claim @good_frames == 0 and @spare_run == 0

  @good_frames = 0
  @spare_run = 0
  if count < @rules.misses_to_drop - @miss_run {
    @miss_run += count
  } else {
    @miss_run = 0
    @interval = @rules.slower_than(@interval)
  }
}

// Whether one more frame with time to spare would complete the run toward recovery.
pub fn Rate.is_nearly_recovered(self) -> Bool { @spare_run + 1 == @rules.spare_frames_to_recover }

// Unless `may_recover`, a frame that would complete the run toward recovery leaves it one short.
pub fn Rate.record_frame(edit self, effort: Effort, may_recover: Bool) {
  spec is_last = old @spare_run + 1 == (old @rules).spare_frames_to_recover
  spec completes_run = effort == :spare and is_last and may_recover
  spec good_frames = old @good_frames + Int(effort != :strained)
  spec ends_misses = good_frames == (old @rules).good_frames_to_end_run

  claim @interval == if completes_run { (old self).faster_interval() } else { old @interval }
  claim @spare_run
    == if effort == :spare and not completes_run { old @spare_run + Int(not is_last) } else { 0 }
  claim @miss_run == if ends_misses { 0 } else { old @miss_run }
  claim @good_frames == if @miss_run == 0 { 0 } else { good_frames }

  // Work that's a little too slow, or too slow every few frames, doesn't miss twice in a row. If
  // any frame in between ended the run, it would stutter forever.
  if effort != :strained and @miss_run > 0 {
    @good_frames += 1
    if @good_frames == @rules.good_frames_to_end_run {
      @miss_run = 0
      @good_frames = 0
    }
  }

  if effort != :spare {
    @spare_run = 0
  } else if not @is_nearly_recovered() {
    @spare_run += 1
  } else if may_recover {
    @spare_run = 0
    @interval = @faster_interval()
  }
}
