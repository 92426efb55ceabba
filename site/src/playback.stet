// The last throw, and how far through it the player has watched.
import ./draft
import ./paint/pose { poses_of }
import ./progress
import ./rules/replay { Replay }
import ./rules/score { Tally }
import ./rules/stick { ticks_per_second }
import ./sound

pub var replay: Replay? = none
pub var playhead = 0.0
pub var furthest_tick: Size = 0
pub var is_playing = false
pub var is_slow = false

// The canvas shows the replay while this is true, and otherwise the next throw.
pub var is_watching = false

pub live poses = if @replay is some(replay) { poses_of(replay.chase.frames) } else { [] }
pub live last_tick = @replay?.chase.last_tick() else 0
pub live tick = @replay?.tick_at(@playhead) else 0
pub live is_midway = @is_watching and @tick < @last_tick
pub live is_at_end = @is_watching and @tick == @last_tick

// The score as the replay shows it, or as far as it was watched if the player has looked away.
pub live tally = @replay?.tally_at(if @is_watching { @tick } else { @furthest_tick }) else Tally {}

// The clock never runs unseen, and the lanes' cover never hides the tick that's shown.
tested claim if @is_playing { @is_watching and @replay is not none }
tested claim @tick <= @furthest_tick <= @last_tick

pub fn start(take replay: Replay) {
  sound.wake()
  @replay = replay
  @playhead = 0.0
  @furthest_tick = 0
  @is_watching = true
  @is_playing = true
}

pub fn forget() {
  look_away()
  @replay = none
  @furthest_tick = 0
}

pub fn look_away() {
  @is_watching = false
  @is_playing = false
}

pub fn play_or_pause() {
  if @replay is none { return }
  if not @is_midway { @playhead = 0.0 }
  @is_watching = true
  @is_playing = not @is_playing
}

pub fn seek(tick: Int) {
  if @replay is none { return }
  @is_watching = true
  @is_playing = false
  move_to(F64(tick))
}

pub fn pause() { @is_playing = false }
pub fn skip() { seek(@last_tick) }
pub fn toggle_slow() { @is_slow = not @is_slow }

fn move_to(playhead: F64) {
  @playhead = playhead.clamp(0.0, F64(@last_tick))

  // A throw counts the first time that its end is reached, so the records never give it away.
  if @tick == @last_tick and @furthest_tick < @last_tick and @replay is some(replay) {
    if replay.garden_id is none { draft.count_throw(replay) }
    progress.record(replay)
  }

  @furthest_tick = max(@furthest_tick, @tick)
  if @tick == @last_tick { @is_playing = false }
}

fn play_for(seconds: F64) {
  (before, speed) = (@tick, if @is_slow { 0.25 } else { 1.0 })
  move_to(@playhead + seconds * speed * F64(ticks_per_second))
  if @replay is some(replay) {
    for event in replay.events_between(before, @tick) { sound.play(event) }
  }
}

task run_clock {
  run while @is_playing

  var last_frame = await Window.next_frame()
  loop {
    now = await Window.next_frame()

    // A hidden tab gets no frames, so a long gap counts as a short one.
    seconds = min(now - last_frame, 250.0) / 1000.0
    last_frame = now
    play_for(seconds)
  }
}
