// Laws about the rate over whole histories. This file is only here for its proofs.

import ./rate { Count, Effort, Rate, RateRules }

// A frame also says whether the rate may recover with it.
pub type Event = misses(Count) | frame(Effort, Bool)

// The misses since the last frame that fit its rate.
spec fn miss_run(events: [Event]) -> Int {
  last = events.last() else return 0
  match last {
    :misses(count) => miss_run(events[..events.size - 1]) + count
    :frame(:strained, _) => miss_run(events[..events.size - 1])
    :frame(_, _) => 0
  }
}

spec fn ends_with_spare_frames(events: [Event], count: Int) -> Bool {
  count <= events.size
    and every at in events.size - count..events.size { events[at] is :frame(:spare, _) }
}

fn record(edit rate: Rate, event: Event) {
  match event {
    :misses(count) => rate.record_misses(count)
    :frame(effort, may_recover) => rate.record_frame(effort, may_recover)
  }
}

// Returns how the last event changes the interval, whatever came before it.
pub fn last_change(rules: RateRules, events: [Event]) -> Int {
  claim -1 <= result <= 1
  claim if result == 1 { miss_run(events) >= rules.misses_to_drop }
  claim if result == -1 {
    ends_with_spare_frames(events, rules.spare_frames_to_recover)
  }

  var rate = Rate(rules), change = 0
  for at, event in events {
    invariant rate.miss_run <= miss_run(events[..at])
    invariant ends_with_spare_frames(events[..at], rate.spare_run)
    invariant if change == 1 { miss_run(events[..at]) >= rules.misses_to_drop }

    before = rate.interval
    record(edit rate, event)
    change = rate.interval - before
  }

  change
}

// From any state, the configured number of misses in a row lowers the rate, if it can go lower.
pub fn miss_in_a_row(edit rate: Rate) {
  claim rate.interval == min(old rate.interval + 1, rate.rules.max_interval)

  spec start = rate
  for done in 0..rate.rules.misses_to_drop {
    invariant if start.miss_run + done < start.rules.misses_to_drop {
      rate.interval == start.interval and rate.miss_run == start.miss_run + done
    } else {
      rate.interval == min(start.interval + 1, start.rules.max_interval)
        and rate.miss_run == start.miss_run + done - start.rules.misses_to_drop
    }

    rate.record_misses(1)
  }
}

// From any state, the configured number of spare frames in a row raises the rate, if it can go
// higher.
pub fn spare_in_a_row(edit rate: Rate) {
  claim rate.interval == max(old rate.interval - 1, 1)

  spec start = rate
  for done in 0..rate.rules.spare_frames_to_recover {
    invariant if start.spare_run + done < start.rules.spare_frames_to_recover {
      rate.interval == start.interval and rate.spare_run == start.spare_run + done
    } else {
      rate.interval == max(start.interval - 1, 1)
        and rate.spare_run == start.spare_run + done - start.rules.spare_frames_to_recover
    }

    rate.record_frame(:spare)
  }
}
