// The passing of the winters. Until a face is solved, the film shows only what's known so far.
import ./advising
import ./rules/estimate { Estimate }
import ./rules/weather { Winter, last_winter }
import ./session

const seconds_a_winter = 1.1

// `time` runs smoothly toward `winter`, which is the last winter to have ended.
pub var winter: Winter = 0
pub var time = 0.0
pub var is_playing = false

pub live falls: Estimate = if session.is_solved {
  Estimate { earliest: session.puzzle.answer.falls, latest: session.puzzle.answer.falls }
} else {
  advising.estimate
}

pub live length: Winter = if session.is_solved {
  min(@falls.latest.max() else 0, last_winter)
} else {
  session.puzzle.survey.outlines.second
}

pub fn go_to(wanted: Int) {
  @is_playing = false
  @winter = wanted.clamp(0, @length)
}

pub fn rewind() {
  go_to(0)
  @time = 0.0
}

pub fn play_or_pause() {
  if @is_playing { return go_to(@winter) }
  if @winter >= @length { rewind() }
  @is_playing = true
}

task advance {
  run while @is_playing or @time != F64(@winter)
  restart on @is_playing

  // A solved face is left whole for a moment, to be admired.
  if session.is_solved and @is_playing and @winter == 0 { await sleep(1200ms) }

  var last_frame = await Window.next_frame()
  loop {
    now = await Window.next_frame()

    // A hidden tab gets no frames, so a long gap counts as a short one.
    run_for(min(now - last_frame, 250.0) / 1000.0)
    last_frame = now
  }
}

fn run_for(seconds: F64) {
  gap = F64(@winter) - @time
  speed = if @is_playing and gap >= 0.0 { 1.0 / seconds_a_winter } else { 2.5 + 6.0 * gap.abs() }
  if gap.abs() > speed * seconds {
    @time += gap.sign() * speed * seconds
    return
  }

  @time = F64(@winter)
  if @winter >= @length { @is_playing = false }
  if @is_playing { @winter += 1 }
}
