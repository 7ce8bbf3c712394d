// The possessions that run over the pitch, and the button that starts them.
import icons { Icon }
import ../rules/traffic { Ball, Ending, Traffic }
import ../state/replay

pub view Balls(moving: Traffic) {
  for ending in moving.endings { <Ripple ending={ending}/> }
  for ball in moving.balls { <Comet ball={ball}/> }
}

view Comet(ball: Ball) {
  live head = ball.from.toward(ball.to, eased(ball.progress))
  live tail = ball.from.toward(ball.to, ball.progress.powi(3))

  <line class="trail" x1={@tail.x} y1={@tail.y} x2={@head.x} y2={@head.y}/>
  <circle class="moving-ball" cx={@head.x} cy={@head.y} r="0.62"/>
}

// A kicked ball starts fast, and slows.
fn eased(progress: F64) -> F64 { 1.0 - (1.0 - progress).powi(2) }

view Ripple(ending: Ending) {
  live widest = if ending.action == :goal { 16.0 } else { 2.6 }

  <circle
    class="ripple"
    class.won={ending.action is :turnover(_)}
    cx={ending.at.x}
    cy={ending.at.y}
    r={0.6 + @widest * eased(ending.fade)}
    opacity={1.0 - ending.fade}
  />
}

pub view WatchButton() {
  <div class="watch">
    if replay.moving?.tally is some(tally) {
      <span id="tally">
        <b class="better">"{tally.won}"</b>
        " won · "
        <b>"{tally.missed}"</b>
        " missed · "
        <b class="worse">"{tally.scored}"</b>
        " scored"
      </span>
    }
    <button class="primary" on.click={replay.toggle()}>
      if replay.is_playing {
        <Icon name={icons.circle_stop}/>"Stop"
      } else {
        <Icon name={icons.play}/>"Watch them play"
      }
    </button>
  </div>
}
