// The seedling.
import icons { Icon }
import ../picture/camera { Camera }
import ../picture/layers
import ../picture/tag
import ../picture/tint
import ../rules/leaf { Placed }
import ../rules/space { Vector }
import ../state/gesture
import ../state/selection
import ../state/shown
import ../state/sky
import ../state/trial
import ./blade { Blade }

// `shade` has the shadows on each leaf.
pub view Plant(leaves: List<Placed>, shade: List<List<List<Vector>>>, eye: Camera) {
  live parts = layers.back_to_front(leaves, eye.frame)
  live clips =
    layers.holes(leaves, @parts, eye.frame).map(holes => holes.map(hole => all_but(hole, eye)))

  for part in @parts key part {
    match part {
      :leaf(i) => <Pierced leaf={i} clips={@clips[i]}>
        <Leaf index={i} placed={leaves[i]} shade={shade[i]} eye={eye}/>
      </Pierced>
      :stem(i) => <Stem leaves={leaves} index={i} eye={eye}/>
    }
  }
}

// The path of a clip that keeps all but a hole, or none if the hole is empty.
fn all_but(hole: [Vector], eye: Camera) -> Text? {
  if hole.is_empty() { none } else { "M-2000 -2000H2000V2000H-2000Z{eye.shape(hole)}" }
}

// Holes can overlap, so one clip couldn't cut them all, and each has a group inside the last. A
// group stays when its hole closes, so that the leaf isn't drawn afresh in the middle of a drag.
view Pierced(leaf: Int, clips: List<Text?>, children: view(), at: Int = 0) {
  if at == clips.size {
    children()
  } else {
    if clips[at] is some(path) {
      <clipPath id="hole-{leaf}-{at}"><path clip-rule="evenodd" d={path}/></clipPath>
    }
    <g clip-path={if clips[at] is none { "none" } else { "url(#hole-{leaf}-{at})" }}>
      <Pierced leaf={leaf} clips={clips} at={at + 1}>children()</Pierced>
    </g>
  }
}

view Leaf(index: Int, placed: Placed, shade: List<List<Vector>>, eye: Camera) {
  live edge = eye.shape(placed.blade().corners)
  live color = if shown.is_tinted and shown.tints is some(tints) {
    tints[index]
  } else {
    tint.untinted
  }

  <g
    class="leaf"
    class.pinned={shown.pinned.has(index)}
    data-leaf={index + 1}
    on.pointerdown={gesture.press(:blade(index))}
  >
    <Blade placed={placed} eye={eye} color={@color}/>
    <clipPath id="blade-{index}"><path d={@edge}/></clipPath>
    <path class="shade" clip-path="url(#blade-{index})" d={eye.shapes(shade)}/>

    // Rays are only sampled on the hour, so they wouldn't match the shadows of a moving sun.
    if not trial.is_running { <path class="rays" d={eye.dots(sky.landings[index])}/> }
    <Tag index={index} placed={placed} eye={eye}/>
  </g>
}

view Tag(index: Int, placed: Placed, eye: Camera, has_pin: Bool = false) {
  <g class="tag" transform="translate({tag.place(placed, eye).text()})">
    <circle r={tag.number.radius}/>
    <text>"{index + 1}"</text>
    if has_pin {
      <g class="pin">
        <circle cx={tag.pin.middle.x} cy={tag.pin.middle.y} r={tag.pin.radius}/>
        <Icon
          name={icons.pin}
          x={tag.icon_corner.x}
          y={tag.icon_corner.y}
          width={tag.icon_size}
          height={tag.icon_size}
          style.width="{tag.icon_size}px"
          style.height="{tag.icon_size}px"
        />
      </g>
    }
  </g>
}

// Each pinned leaf's number and pin, to draw over the plant, where no other leaf can hide them.
pub view PinnedTags(leaves: List<Placed>, pinned: List<Int>, eye: Camera) {
  // The selected leaf's goes on top. They're keyed by layer, since an element that's moved while
  // it's being pressed wouldn't give the picture the focus.
  for layer, index in pinned.sorted_by(i => i == selection.leaf) key layer {
    <g
      class="pinned-tag"
      aria-hidden="true"
      data-pinned={index + 1}
      on.pointerdown={gesture.press(:blade(index))}
    >
      <Tag index={index} placed={leaves[index]} eye={eye} has_pin={true}/>
    </g>
  }
}

view Stem(leaves: List<Placed>, index: Int, eye: Camera) {
  (bottom, top) = layers.stem_ends(leaves, index)
  thickness = eye.zoom * (10.0 - 0.012 * top.z)

  <path class="stem" d={eye.line([bottom, top])} stroke-width={thickness}/>
  if index == leaves.size {
    <g transform="translate({eye.project(top).text()}) scale({eye.zoom})"><Bud/></g>
  }
}

// The bud opens on a plant that has reached the goal.
view Bud() {
  <g class="bud" class.open={shown.has_reached_goal}>
    <g class="bud-petals">
      for angle in 0..360 by 24 {
        <path d="M0 -6Q-8 -19 0 -31Q8 -19 0 -6Z" transform="rotate({angle})"/>
      }
    </g>
    <g class="sepals">
      for angle in 0..360 by 40 {
        <path d="M-4.5 -5Q-3 -11 0 -15Q3 -11 4.5 -5Z" transform="rotate({angle})"/>
      }
    </g>
    <circle r="7"/>
  </g>
}
