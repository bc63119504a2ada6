// Measures the room that the knobs have, in the picture's own units.
import page { Rect }
import ../picture/area { Area }
import ../picture/camera { Point }
import ../picture/knobs { Room }
import ./layout { Layout }
import ./overlay { Cover }

pub fn measure() -> Room? {
  scene = try Layout.rect(".scene")
  covers = Cover.all.filter_map(cover => Layout.rect("[data-cover={cover.name}]"))
  Room {
    frame: area_of(scene, scene),
    covers: covers.map(box => area_of(box, scene)),
    knob_scale: try Layout.number(".scene", "--knob-scale"),
    tag_scale: try Layout.number(".scene", "--tag-scale"),
  }
}

fn area_of(box: Rect, scene: Rect) -> Area {
  Area.around(
    in_picture(box.x, box.y, scene),
    in_picture(box.x + box.width, box.y + box.height, scene),
  )
}

fn in_picture(x: F64, y: F64, scene: Rect) -> Point {
  camera.point_in_picture(Point { x: x - scene.x, y: y - scene.y }, scene.width, scene.height)
}
