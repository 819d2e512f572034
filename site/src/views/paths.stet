// SVG paths, in millimeters on the wall.
import ../rules/light { Point, Spot }
import ../rules/patch { Patch }
import ../rules/swing { Pose }
import ../rules/vector { Vector }

// The wires that hold the hooks meet here, under one that goes up to the ceiling.
const hub = Vector { x: 1100.0, y: 110.0, z: 2000.0 }

pub fn coordinates(spot: Spot) -> Text {
  scale = F64(light.units_per_mm)
  "{F64(spot.x) / scale},{F64(spot.y) / scale}"
}

pub fn of_patch(shape: Patch) -> Text { "M{shape.corners.map(coordinates).join(" ")}Z" }

// All patches wind the same way, so one fill covers their overlaps just once.
pub fn of_patches(shapes: [Patch]) -> Text { shapes.map(of_patch).join("") }

pub fn of_shadows(poses: [Pose]) -> Text { of_patches(poses.flat_map(pose => pose.shadow())) }

pub fn of_thread(pose: Pose, source: Point) -> Text {
  "M{cast(source, pose.hook)} {cast(source, pose.knot)}"
}

pub fn of_wires(poses: [Pose], source: Point) -> Text {
  middle = cast(source, hub)
  arms = poses.map(
    pose => "M{middle}Q{cast(source, Vector { ..pose.hook, y: hub.y })} {cast(source, pose.hook)}"
  )
  "M{middle}v-2000{arms.join("")}"
}

pub fn cast(source: Point, place: Vector) -> Text { coordinates(light.cast(source, place.point())) }
