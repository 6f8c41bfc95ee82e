// A caller may make any call in any order, with any time.

import framepace { Mode, Pacer, Settings }

type Call = start | simulated | draw | drawn | refresh | pulse | wrong_fence(Int)
type Span = Duration where it > 0s

fn Pacer.make(edit self, call: Call, now: Duration) {
  before = copy self
  {
    match call {
      :start => _ = @try_start(now)
      :simulated => @signal_simulated(@fences().simulated + 1, now)
      :draw => _ = @begin_drawing()
      :drawn => @signal_drawn(@fences().drawn + 1, now)
      :pulse => @pulse(now)
      :wrong_fence(frame) => @signal_drawn(frame, now)
      :refresh => if @refresh(now) is :shown(shown) { expect shown.delay() >= 0s }
    }
  } catch _ {
    expect @fences() == before.fences() and @report == before.report
  }

  expect before.displayed() <= @displayed() <= @fences().drawn <= @fences().simulated
}

const whole_frame: List<Call> = [:start, :simulated, :draw, :drawn]

test "no order of calls or times breaks the pacer" (
  period: Span,
  margin: Span,
  mode: Mode,
  calls: List<(Call, Duration)>,
) {
  var pacer =
    Pacer(Settings { period, margin, mode, history: 2, min_frame_time: period * each(0, 3) })
  if each(false, true) {
    for call in whole_frame { pacer.make(call, 0s) }
    pacer.make(:refresh, pacer.next_refresh * 2)
  }

  for (call, now) in calls { pacer.make(call, now) }
}

test "a refresh at the end of time is one long run of misses" {
  var pacer = Pacer(Settings { period: 1us })
  for call in whole_frame { pacer.make(call, 0s) }
  expect pacer.refresh(2us) is :shown(_)
  expect pacer.refresh(forever) == :missed and pacer.interval() == 2
}

test "a time that runs backward counts as the latest time" {
  var pacer = Pacer(Settings { period: 10ms })
  expect pacer.refresh(15ms) == :blank
  expect pacer.try_start(-1s) == :wait_until(19ms)
  expect pacer.refresh(19ms) == :not_due
  expect pacer.try_start(2ms) is :go(frame) and frame.started_at == 19ms
}
