// The pitch: layers of drawing, under a grid with a button for each zone.
import ../rules/pitch { Zone }
import ../state/board
import ../state/scouting
import ./field

pub view Stage() {
  <div class="stage">
    <div class="ruler columns-ruler" aria-hidden="true">
      for column in 0..pitch.columns { <span>{pitch.column_letter(column)}</span> }
    </div>
    <div class="ruler lanes-ruler" aria-hidden="true">
      for lane in 1..=pitch.lanes { <span>"{lane}"</span> }
    </div>
    <div class="pitch">
      <svg class="glow" viewBox={field.view_box} aria-hidden="true">
        <field.Heat cells={board.cells}/>
      </svg>
      <svg viewBox={field.view_box} aria-hidden="true"><field.Markings/></svg>
      <div id="zones" role="group" aria-label="Pitch">
        for zone in pitch.zones { <ZoneButton zone={zone}/> }
      </div>
    </div>
    <div class="our-goal"><span>"Our goal"</span></div>
  </div>
}

view ZoneButton(zone: Zone) {
  live is_uncertain = scouting.counts.is_uncertain(zone)

  <button id="zone-{pitch.name(zone)}" class="plain zone" class.uncertain={@is_uncertain}>
    <span class="figure">
      {board.cells[zone].figure} if @is_uncertain { "?" }
    </span>
  </button>
}
