// Plays one event for each letter, and returns the interval after each.
fn intervals(events: Str) -> Text {
  var rate = Rate(RateRules { misses_to_drop: 3, spare_frames_to_recover: 4, max_interval: 3 })
  var out = ""
  for event in events.chars {
    match event {
      'x' => rate.record_misses(1)
      'X' => rate.record_misses(1000)
      '!' => rate.record_frame(:strained)
      '.' => rate.record_frame(:kept)
      's' => rate.record_frame(:spare)
      else => panic("unknown event")
    }

    out.add_int(rate.interval)
  }

  out
}

test "each run of misses lowers the rate one step, as far as the slowest" {
  expect intervals("xxxxxxxxxx") == "1122233333"
  expect intervals("XXX") == "233"
}

test "a frame that fits ends a run of misses, and a strained one doesn't" {
  expect intervals("xx.xxsxx") == "11111111"
  expect intervals("x!!x!x") == "111112"
  expect intervals("!!!!!!") == "111111"
}

test "each step of recovery needs its own unbroken run of spare frames" {
  expect intervals("XXssssssssssss") == "23333222211111"
  expect intervals("Xsss{each("x", "!", ".")}ssss") == "222222221"
}
