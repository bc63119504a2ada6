// The seedling.
import colors
import ../picture/camera { Camera }
import ../picture/layers
import ../rules/leaf { Placed }
import ./blade { Blade }

pub view Plant(leaves: List<Placed>, camera: Camera) {
  live parts = layers.back_to_front(leaves, camera.frame)

  for part in @parts key part {
    match part {
      :leaf(i) => <g class="leaf" data-leaf={i + 1}>
        <Blade placed={leaves[i]} camera={camera} color={colors.rgb(90, 166, 72)}/>
      </g>
      :stem(i) => <Stem leaves={leaves} index={i} camera={camera}/>
    }
  }
}

view Stem(leaves: List<Placed>, index: Int, camera: Camera) {
  (bottom, top) = layers.stem_ends(leaves, index)
  thickness = camera.zoom * (10.0 - 0.012 * top.z)

  <path class="stem" d={camera.line([bottom, top])} stroke-width={thickness}/>
  if index == leaves.size {
    <g class="bud" transform="translate({camera.project(top).text()}) scale({camera.zoom})">
      for angle in 0..360 by 40 {
        <path d="M-4.5 -5Q-3 -11 0 -15Q3 -11 4.5 -5Z" transform="rotate({angle})"/>
      }
      <circle r="7"/>
    </g>
  }
}
