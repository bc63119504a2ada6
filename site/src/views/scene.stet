// The picture of the garden.
import ../picture/camera { height, width }
import ../picture/layers
import ../picture/shadows
import ../state/garden
import ../state/gesture
import ../state/hints
import ../state/keys
import ../state/pinning
import ../state/selection
import ../state/shown
import ../state/sky
import ../state/viewpoint
import ./ground { Ground, GroundShadows }
import ./handles { Knobs, Selection }
import ./hint_outlines { HintOutlines }
import ./overlay { Overlay }
import ./plant { PinnedTags, Plant }
import ./scenery { Scenery }
import ./sun { Sun, SunPath }

pub view Scene() {
  live eye = viewpoint.eye
  live leaves = garden.plot.placed(shown.poses)
  live pinned = List.filled_by(@leaves.size, i => i).filter(i => shown.pinned.has(i))
  live surfaces = garden.plot.surfaces(shown.poses)
  live stems =
    [layers.stem_ends(@leaves, @leaves.size).1] + garden.plot.neighbors.map(it => it.top())
  live toward_sun = sky.heading.frame().toward
  live has_sun = viewpoint.chosen != :sun

  // The sky warms as the sun gets low.
  live dusk = (2.8 * (46.0 - sky.heading.rise)).clamp(0.0, 100.0).round()

  <div class="sky seen-{viewpoint.chosen.name}" style.--dusk="{@dusk}%">
    <svg
      class="scene"
      viewBox="{-width / 2.0} {-height / 2.0} {width} {height}"
      role="application"
      aria-label="The garden"
      aria-description="The arrow keys turn and tilt the selected leaf."
      tabindex="0"
      on.keydown={keys.press(event, keys.in_picture)}
      class.tinted={shown.is_tinted}
      class.dragging={gesture.is_dragging}
      on.pointerdown={gesture.begin(event)}
      on.pointermove={gesture.follow(event)}
      on.pointerup={gesture.end(event)}
      on.pointercancel={gesture.interrupt(event)}
    >
      <Ground eye={@eye}/>
      <GroundShadows surfaces={@surfaces} stems={@stems} toward_sun={@toward_sun} eye={@eye}/>
      if @has_sun { <SunPath season={garden.plot.season} eye={@eye}/> }
      <Scenery plot={garden.plot} is_in_front={false} toward_sun={@toward_sun} eye={@eye}/>
      if @has_sun { <Sun heading={sky.heading} eye={@eye}/> }
      <Plant
        leaves={@leaves}
        shade={shadows.on_leaves(@surfaces, @leaves.size, @toward_sun)}
        eye={@eye}
      />
      <Scenery
        plot={garden.plot}
        is_in_front={true}
        toward_sun={@toward_sun}
        eye={@eye}
        clip-path={if @has_sun { "url(#around-sun)" } else { "none" }}
      />
      if hints.visible is :placed(hint) { <HintOutlines hint={hint} eye={@eye}/> }
      if shown.can_edit {
        <Selection placed={@leaves[selection.leaf]} eye={@eye}/>
      }
      <PinnedTags leaves={@leaves} pinned={@pinned} eye={@eye}/>
      if shown.can_edit and not pinning.is_selected_pinned {
        <Knobs placed={@leaves[selection.leaf]} pinned={@pinned.map(i => @leaves[i])} eye={@eye}/>
      }
    </svg>
    <Overlay/>
  </div>
}
