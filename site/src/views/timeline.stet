// The replay's controls, and a lane for each head that shows when it was pulling.
import browser
import icons { Icon }
import ../game
import ../paint/brush { placed }
import ../paint/colors
import ../paint/face { draw_face }
import ../playback
import ../rules/chase { Frame }
import ../rules/geometry { at }
import ../rules/heads { Head }
import ../rules/lanes { effort_of, lane_of }
import ../rules/replay { Replay }
import ../words { clock }
import ./slider { Slider }

table role_of(head: Head) -> Str {
  :dash    => "runs at the stick"
  :hunch   => "runs to where it'll land"
  :snuffle => "follows its bounces"
}

fn status_of(frame: Frame, head: Head) -> Str {
  if frame.is_home() { return "Home" }
  match effort_of(frame, head) {
    :pulling => "Pulling"
    :blocked => "Can't see"
    :idle if head == :dash => "Has the stick"
    :idle if head == :hunch => "It has landed"
    :idle => "No scent"
  }
}

// How far along a lane a tick is.
fn percent(tick: Int) -> F64 {
  min(100.0 * F64(tick) / F64(max(playback.last_tick, 1)), 100.0)
}

pub view Timeline() {
  // While he waits, the heads are described as they'll be once the stick is thrown.
  live frame = if playback.is_watching and playback.replay is some(replay) {
    replay.chase.frames[playback.tick]
  } else {
    game.forecast.waiting_frame()
  }

  <section class="timeline" class.stale={not playback.is_watching} aria-label="Replay">
    <Transport/>
    for head in Head.all {
      <div class="head {head.name}" style.--head={colors.of(head)}>
        <Portrait head={head}/>
        <p><b>{head.label}</b> " " <small>{role_of(head)}</small></p>
        <div class="lane">
          if playback.replay is some(replay) { <Lane replay={replay} head={head}/> }
        </div>
        <span
          class="doing"
          class.pulling={effort_of(@frame, head) == :pulling and not @frame.is_home()}
        >
          {status_of(@frame, head)}
        </span>
      </div>
    }
    if playback.replay is not none {
      <Slider
        class="scrubber"
        aria-label="Replay time"
        aria-valuetext={clock(playback.tick)}
        min="0"
        max={playback.last_tick}
        position={playback.tick}
        on.slide={playback.seek(value)}
      />
    }
  </section>
}

view Transport() {
  live has_none = playback.replay is none

  <div class="transport">
    <button class="small" disabled={@has_none} on.click={playback.play_or_pause()}>
      if playback.is_playing {
        <Icon name={icons.pause}/>"Pause"
      } else if playback.is_midway {
        <Icon name={icons.play}/>"Play"
      } else {
        <Icon name={icons.rotate_ccw}/>"Replay"
      }
    </button>
    <button class="small ghost" aria-pressed={playback.is_slow} on.click={playback.toggle_slow()}>
      "Slow"
    </button>
    <button class="small ghost" disabled={not playback.is_midway} on.click={playback.skip()}>
      "Skip"
    </button>
  </div>
  <p class="key">
    <i class="pulling"></i>"pulling" <i class="blocked"></i>"can't see" <i></i>"no cue"
  </p>
  <span class="clock">
    if not @has_none { {clock(playback.tick)} }
  </span>
}

view Lane(replay: Replay, head: Head) {
  live stretches = lane_of(replay.chase.frames, head)

  for stretch in @stretches key stretch.from {
    <i
      class={stretch.effort.name}
      role="img"
      aria-label="{stretch.effort.name} from {clock(stretch.from)}"
      style.left="{percent(stretch.from)}%"
      style.right="{100.0 - percent(stretch.to)}%"
    ></i>
  }

  // What hasn't been watched yet is covered, so that the lanes don't give the ending away.
  <div class="unseen" style.left="{percent(playback.furthest_tick)}%"></div>
}

pub view Portrait(head: Head) {
  <canvas
    class="portrait"
    width="100"
    height="100"
    aria-hidden="true"
    on.mount={paint_portrait(element, head)}
  ></canvas>
}

fn paint_portrait(canvas: HTMLCanvasElement, head: Head) {
  pen = canvas.get_context("2d") else return
  placed(pen, at(50, 54), size: 2.3, () => draw_face(pen, head, at(0, 0), true))
}
