// The timing of a challenge on the screen: the pieces turn over one by one, and then the marble
// rolls. The result is already settled, so this only decides how much of it to show.
import math { pi }
import ./game { Showdown }

pub const tick = 40ms

// These are in ticks.
const pause = 20
const turning_time = 6
const rolling_time = 16
const stalling_time = 30

// How far the marble gets into a piece that stops it, before it rolls back.
const stalling_point = 0.4

// The marble last passed `joint`, and is `along` the piece after it, from 0 to 1.
pub data Progress { turned_over: Size, joint: Size, along: F64 }

fn launch_time(showdown: Showdown) -> Size { pause + turning_time * showdown.track.size + pause }

fn arrival_time(showdown: Showdown) -> Int {
  launch_time(showdown) + rolling_time * (showdown.joints.size - 1)
}

pub fn duration(showdown: Showdown) -> Size {
  arrival_time(showdown) + if showdown.stopper() is none { 0 } else { stalling_time }
}

pub fn progress(showdown: Showdown, ticks: Size) -> Progress {
  if ticks < launch_time(showdown) {
    turned_over = ((ticks - pause) / turning_time).clamp(0, showdown.track.size)
    return Progress { turned_over, joint: 0, along: 0.0 }
  }

  turned_over = showdown.track.size
  if ticks < arrival_time(showdown) {
    rolled = ticks - launch_time(showdown)
    along = F64(rolled % rolling_time) / F64(rolling_time)
    return Progress { turned_over, joint: rolled / rolling_time, along }
  }

  stalled = F64(ticks - arrival_time(showdown)) / F64(stalling_time)
  along = if ticks < duration(showdown) { stalling_point * (stalled * pi).sin() } else { 0.0 }
  Progress { turned_over, joint: showdown.joints.size - 1, along }
}
