// Where a hint would put its leaves. They're only drawn, and aren't among the plot's surfaces.
import ../picture/camera { Camera }
import ../rules/hint { Hint }

pub view HintOutlines(hint: Hint, eye: Camera) {
  for leaf in hint.leaves {
    edge = eye.shape(hint.plot.leaves[leaf].placed(hint.poses[leaf]).blade().corners)
    <g class="outline" data-for={leaf + 1} aria-hidden="true">
      <path class="halo" d={edge}/>
      <path class="dashes" d={edge}/>
    </g>
  }
}
