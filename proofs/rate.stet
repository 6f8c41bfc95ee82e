// Laws about the rate over whole histories. Nothing calls these functions, which are only here to
// be proved.

part of rate

// A frame also says whether the rate may recover with it.
pub type Event = misses(Count) | frame(Effort, Bool)

// The interval on each side of an event.
pub data Change { before: Count, after: Count }

spec fn fitting_since_miss(events: [Event]) -> Int {
  :frame(effort, _) = events.last() else return 0
  fitting_since_miss(events[..events.size - 1]) + Int(effort != :strained)
}

// The misses in the run that the last event leaves or completes. A new run begins after a whole
// one, and after enough frames that fit.
spec fn miss_run(rules: RateRules, events: [Event]) -> Int {
  last = events.last() else return 0
  if fitting_since_miss(events) >= rules.good_frames_to_end_run { return 0 }
  earlier = miss_run(rules, events[..events.size - 1])
  carried = if earlier >= rules.misses_to_drop { 0 } else { earlier }
  if last is :misses(count) { carried + count } else { carried }
}

spec fn ends_with_spare_frames(events: [Event], count: Int) -> Bool {
  count <= events.size
    and every at in events.size - count..events.size { events[at] is :frame(:spare, _) }
}

fn record(edit rate: Rate, event: Event) {
  match event {
    :misses(count) => rate.record_misses(count)
    :frame(effort, may_recover) => rate.record_frame(effort, may_recover)
  }
}

// Returns how the last event changes the interval, whatever came before it.
pub fn last_change(rules: RateRules, fastest_interval: Count, events: [Event]) -> Change {
  proved require rules.films_evenly(fastest_interval) and fastest_interval <= rules.max_interval
  claim fastest_interval <= result.after <= rules.max_interval
  claim result.after == result.before
    or rules.is_one_step(min(result.before, result.after), max(result.before, result.after))
  claim (result.after > result.before)
    == (miss_run(rules, events) >= rules.misses_to_drop and result.before < rules.max_interval)
  claim if result.after < result.before {
    ends_with_spare_frames(events, rules.spare_frames_to_recover)
  }

  var rate = Rate(rules, fastest_interval), before = rate.interval
  for at, event in events {
    invariant rate.miss_run
      == if miss_run(rules, events[..at]) < rules.misses_to_drop {
        miss_run(rules, events[..at])
      } else {
        0
      }

    invariant if rate.miss_run > 0 { rate.good_frames == fitting_since_miss(events[..at]) }
    invariant ends_with_spare_frames(events[..at], rate.spare_run)

    before = rate.interval
    record(edit rate, event)
  }

  Change { before, after: rate.interval }
}

// From any state, the configured number of misses in a row lowers the rate, if it can go lower.
pub fn miss_in_a_row(edit rate: Rate) {
  claim rate.interval == (old rate).slower_interval()

  spec start = rate
  for done in 0..rate.rules.misses_to_drop {
    invariant if start.miss_run + done < start.rules.misses_to_drop {
      rate.interval == start.interval and rate.miss_run == start.miss_run + done
    } else {
      rate.interval == start.slower_interval()
        and rate.miss_run == start.miss_run + done - start.rules.misses_to_drop
    }

    rate.record_misses(1)
  }
}

// From any state, stutter can't go on for good above the slowest rate. If too few frames follow
// each miss, however light they are, the rate drops within the configured number of misses.
pub fn stutter(edit rate: Rate, gaps: [List<Effort>]) -> Bool {
  proved require gaps.size >= rate.rules.misses_to_drop
  proved require every gap in gaps { gap.size < rate.rules.good_frames_to_end_run }
  claim result

  for done, gap in gaps {
    invariant rate.miss_run >= done

    before = rate.interval
    rate.record_misses(1)
    if rate.interval > before or before == rate.rules.max_interval { return true }
    for effort in gap { rate.record_frame(effort, may_recover: true) }
  }

  false
}

// From any state, the configured number of spare frames in a row raises the rate, if it can go
// higher.
pub fn spare_in_a_row(edit rate: Rate) {
  claim rate.interval == (old rate).faster_interval()

  spec start = rate
  for done in 0..rate.rules.spare_frames_to_recover {
    invariant if start.spare_run + done < start.rules.spare_frames_to_recover {
      rate.interval == start.interval and rate.spare_run == start.spare_run + done
    } else {
      rate.interval == start.faster_interval()
        and rate.spare_run == start.spare_run + done - start.rules.spare_frames_to_recover
    }

    rate.record_frame(:spare, may_recover: true)
  }
}
