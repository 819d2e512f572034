// SVG paths, in millimeters on the wall.
import ../rules/light { Point, Spot }
import ../rules/patch { Patch }
import ../rules/swing { Pose }

pub fn coordinates(spot: Spot) -> Text {
  scale = F64(light.units_per_mm)
  "{F64(spot.x) / scale},{F64(spot.y) / scale}"
}

pub fn of_patch(shape: Patch) -> Text { "M{shape.corners.map(coordinates).join(" ")}Z" }

// All patches wind the same way, so one fill covers their overlaps just once.
pub fn of_patches(shapes: [Patch]) -> Text { shapes.map(of_patch).join("") }

pub fn of_shadows(poses: [Pose]) -> Text { of_patches(poses.flat_map(pose => pose.shadow())) }

pub fn of_thread(pose: Pose, source: Point) -> Text {
  (hook, knot) = (light.cast(source, pose.hook.point()), light.cast(source, pose.knot.point()))
  "M{coordinates(hook)} {coordinates(knot)}"
}
