// The pitch: layers of drawing, under a grid with a button for each zone.
import ../rules/pitch
import ../state/board
import ../state/plans
import ../state/replay
import ./arrows { Arrows }
import ./balls { Balls }
import ./field
import ./paint
import ./zones { Zones }

pub view Stage() {
  <div class="stage">
    <div class="ruler columns-ruler" aria-hidden="true">
      for column in 0..pitch.columns { <span>{pitch.column_letter(column)}</span> }
    </div>
    <div class="ruler lanes-ruler" aria-hidden="true">
      for lane in 1..=pitch.lanes { <span>"{lane}"</span> }
    </div>
    <div class="pitch">
      <svg class="glow" viewBox={field.view_box} aria-hidden="true">
        <field.Heat cells={board.cells}/>
      </svg>
      <svg viewBox={field.view_box} aria-hidden="true">
        <field.Markings/><paint.Bristles/><paint.Paint plan={plans.open}/>
      </svg>
      <svg class.faint={replay.is_playing} viewBox={field.view_box} aria-hidden="true">
        <Arrows/>
      </svg>
      if replay.moving is some(moving) {
        <svg class="animated" viewBox={field.view_box} aria-hidden="true">
          <Balls moving={moving}/>
        </svg>
      }
      <Zones/>
    </div>
    <div class="our-goal"><span>"Our goal"</span></div>
  </div>
}
