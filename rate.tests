// Plays one event for each letter, and returns the interval after each.
fn intervals(events: Str, good_frames_to_end_run: Count = 3) -> Text {
  rules = RateRules {
    misses_to_drop: 3,
    good_frames_to_end_run,
    spare_frames_to_recover: 4,
    max_interval: 3,
  }

  var rate = Rate(rules, fastest_interval: 1), out = ""
  for event in events.chars {
    match event {
      'x' => rate.record_misses(1)
      'X' => rate.record_misses(1000)
      '!' => rate.record_frame(:strained, may_recover: true)
      '.' => rate.record_frame(:kept, may_recover: true)
      's' => rate.record_frame(:spare, may_recover: true)
      else => panic("unknown event")
    }

    out.add_int(rate.interval)
  }

  out
}

test "each run of misses lowers the rate one step, as far as the slowest" {
  expect intervals("xxxxxxxxxx") == "1122233333"
  expect intervals("XXX") == "233"
}

test "with the setting at 1, a frame that fits ends a run of misses, and a strained one doesn't" {
  expect intervals("xx.xxsxx", good_frames_to_end_run: 1) == "11111111"
  expect intervals("x!!x!x", good_frames_to_end_run: 1) == "111112"
  expect intervals("!!!!!!", good_frames_to_end_run: 1) == "111111"
}

test "a run of misses ends only after enough frames that fit, and each miss begins that count again" {
  expect intervals("xx.s.xx") == "1111111"
  expect intervals("x..x..x") == "1111112"
}

test "a strained frame neither adds to the count of frames that fit, nor resets it" {
  expect intervals("xx.!.!x") == "1111112"
  expect intervals("xx.!.!.x") == "11111111"
}

test "a drop begins a new run of misses, and a recovery doesn't" {
  expect intervals("x.x.x.x.x.x") == "11112222223"
  expect intervals("Xxxssssx", good_frames_to_end_run: 5) == "22222212"
}

test "each step of recovery needs its own unbroken run of spare frames" {
  expect intervals("XXssssssssssss") == "23333222211111"
  expect intervals("Xsss{each("x", "!", ".")}ssss") == "222222221"
}

type Few = u8 where 1 <= it <= 60

test "drops and recoveries visit every interval that films evenly, and no other" (camera: Few) {
  camera_interval = Int(camera)
  even = List
    .filled_by(camera_interval * 3, at => at + 1)
    .filter(interval => max(interval, camera_interval) % min(interval, camera_interval) == 0)
  slowest = each(0..even.size)
  steps = even[each(0..=slowest)..=slowest]
  rules = RateRules {
    misses_to_drop: 1,
    spare_frames_to_recover: 1,
    max_interval: steps[steps.size - 1],
    camera_interval,
  }

  var rate = Rate(rules, fastest_interval: steps[0])

  for interval in steps {
    expect rate.interval == interval
    rate.record_misses(1)
  }

  for interval in reverse steps {
    expect rate.interval == interval
    rate.record_frame(:spare, may_recover: true)
  }

  expect rate.interval == steps[0]
}
