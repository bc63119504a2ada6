// What marks the selected leaf. It's drawn over everything, so that a buried leaf can be moved too.
import page { Rect }
import ../picture/area { Area, Shift }
import ../picture/camera { Camera, Point, ring }
import ../rules/leaf { Placed }
import ../state/gesture
import ../state/shown
import ./layout { Layout }
import ./plant

pub view Selection(placed: Placed, eye: Camera) {
  live tip = placed.tip()

  <g aria-hidden="true">
    <path class="orbit" d={eye.shape(ring(@tip.x.hypot(@tip.y), @tip.z))}/>
    <path class="selection" d={eye.shape(placed.blade().corners)}/>
  </g>
}

const knob_radius = 15.0

// How far each knob's middle is from the pair's.
const knob_offset = 16.0

// The knobs keep this far from anything, which allows for their outlines.
const gap = 3.0

// What the style sheet has made of the picture: the part that shows, what lies over that, and how
// large a knob and a leaf's number are.
data Room { frame: Area, covers: List<Area>, knob_scale: F64, tag_scale: F64 }

fn measure_room() -> Room? {
  scene = try Layout.rect(".scene")
  var covers = List<Area>()
  for row in ["top", "bottom"] {
    for place in 1..=2 {
      if Layout.rect(".overlay.{row} > :nth-child({place})") is some(cover) {
        covers.push(area_of(cover, scene))
      }
    }
  }

  knob_scale = scale_of(try Layout.rect(".knob circle"), knob_radius, scene)
  tag_scale = scale_of(try Layout.rect(".tag > circle"), plant.number_radius, scene)
  Room { frame: area_of(scene, scene), covers, knob_scale, tag_scale }
}

fn in_picture(x: F64, y: F64, scene: Rect) -> Point {
  camera.point_in_picture(Point { x: x - scene.x, y: y - scene.y }, scene.width, scene.height)
}

fn area_of(box: Rect, scene: Rect) -> Area {
  Area.around(
    in_picture(box.x, box.y, scene),
    in_picture(box.x + box.width, box.y + box.height, scene),
  )
}

fn scale_of(circle: Rect, radius: F64, scene: Rect) -> F64 {
  across = in_picture(circle.width, 0.0, scene) - in_picture(0.0, 0.0, scene)
  (across.x / (2.0 * radius)).round_to(2)
}

// The nearest place to `wanted` where both knobs show whole, and cover no pinned leaf's number.
fn Room.place_knobs(self, wanted: Point, pinned: [Placed], eye: Camera) -> Point {
  obstacles = @covers + pinned.flat_map(leaf => plant.tag_areas(leaf, eye, @tag_scale))
  reach = Point { x: knob_offset + knob_radius, y: knob_radius } * @knob_scale
    + Point { x: gap, y: gap }
  shift = Area.around(wanted - reach, wanted + reach).way_clear(@frame, obstacles) else Shift {}
  wanted + Point { x: F64(shift.x), y: F64(shift.y) }
}

pub view Knobs(placed: Placed, pinned: List<Placed>, eye: Camera) {
  var room: Room? = none

  // The tints' scale comes and goes.
  task measure {
    restart on shown.is_tinted

    await layout.watch(".scene", _ => @room = measure_room())
  }

  // The knobs sit side by side, just beyond the tip if there's room.
  live at = {
    tip = eye.project(placed.tip())
    outward = tip - eye.project(placed.joint)
    step = outward / max(outward.length(), 1.0)
    wanted = tip + Point { x: 40.0 * step.x, y: 24.0 * step.y }
    @room?.place_knobs(wanted, pinned, eye) else wanted
  }

  <g class="knobs" aria-hidden="true" transform="translate({@at.text()})">
    <g
      class="knob turn"
      transform="translate({-knob_offset} 0)"
      on.pointerdown={gesture.press(:turn_knob)}
    >
      <circle r={knob_radius}/>
      <path d="M7 2A7.3 7.3 0 1 1 6 -4M7 -9V-3H1"/>
    </g>
    <g
      class="knob tilt"
      transform="translate({knob_offset} 0)"
      on.pointerdown={gesture.press(:tilt_knob)}
    >
      <circle r={knob_radius}/>
      <path d="M0 -8V8M-4 -4L0 -8L4 -4M-4 4L0 8L4 4"/>
    </g>
  </g>
}
