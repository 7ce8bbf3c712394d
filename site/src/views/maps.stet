// The tabs that choose a map, each with a small copy of it, and the legend of the one that's shown.
import widgets/tabs
import ../rules/counts
import ../rules/heat_map { HeatMap }
import ../state/board
import ./balls { WatchButton }
import ./field
import ./hatching
import ./stage { Stage }
import ./verdict { Headline }

pub view Maps() {
  <Stage/>
  <div class="map-bar">
    <tabs.Tabs
      id="maps"
      class="map-tabs"
      aria-label="Maps"
      items={HeatMap.all}
      selected={board.map}
      on.select={board.show(value)}
    >
      view label(map) {
        <svg class="thumbnail" viewBox={field.view_box} aria-hidden="true">
          <field.Heat cells={map.cells(board.analysis)}/>
        </svg>
        {map.title}
      }
    </tabs.Tabs>
    <Headline is_beside_pitch={true}/>
    <WatchButton/>
  </div>
  <tabs.Panel id="maps" class="map-panel">
    <Legend map={board.map}/>
  </tabs.Panel>
}

view Legend(map: HeatMap) {
  <div class="legend">
    <p id="map-caption">{map.caption}</p>
    <span class="key" id="map-scale">
      {map.label(map.low)}
      <svg class="ramp" viewBox="0 0 20 1" preserveAspectRatio="none" aria-hidden="true">
        for step in 0..20 {
          color = field.color_of(map.shade_along(F64(step) / 19.0))
          <rect x={step} width="1.1" height="1" fill="rgb({color.0} {color.1} {color.2})"/>
        }
      </svg>
      {map.label(map.high)}
    </span>
    <span class="key">
      <i class="hatch" style.background={hatching.in_legend}></i>
      "Uncertain: under {counts.enough_actions} actions"
    </span>
    <span class="key"><i class="gap"></i>"Exposed by a press"</span>
    <span class="key"><i class="line"></i>"Worst route"</span>
    <span class="key"><i class="line former"></i>"Before paint"</span>
  </div>
}
