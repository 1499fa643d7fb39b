// Which train and station someone means when they point at the chart.
import ./frame { Frame }
import ./incident { Incident }
import ./path { Path }
import ./railway { Call, Train }

// How far from a line still counts as pointing at it, in the chart's own units.
const reach = 26.0

pub data Spot { x: F64, y: F64 }
pub data Pick { train: Size, call: Call }

// Takes the nearest line first, and then its nearest station. So where two lines share a point,
// moving a little way along either one tells them apart.
pub fn pick(incident: Incident, frame: Frame, spot: Spot) -> Pick? {
  var nearest: Size? = none, least = reach
  for index, train in incident.timetable.trains {
    distance = distance_to_line(frame, train, spot)
    if index != incident.late and distance < least { (nearest, least) = (index, distance) }
  }

  train = try nearest
  calls = incident.timetable.trains[train].calls
  Pick { train, call: try calls.min_by(call => (frame.row(call.station) - spot.y).abs()) }
}

fn distance_to_line(frame: Frame, train: Train, spot: Spot) -> F64 {
  corners =
    Path.of(train).points.map(point => Spot { x: frame.x(point.minute), y: frame.y(point.place) })
  var least = reach
  for i in 1..corners.size {
    least = min(least, distance_to_segment(corners[i - 1], corners[i], spot))
  }

  least
}

fn distance_to_segment(from: Spot, to: Spot, spot: Spot) -> F64 {
  (dx, dy) = (to.x - from.x, to.y - from.y)
  along = (((spot.x - from.x) * dx + (spot.y - from.y) * dy) / (dx * dx + dy * dy)).clamp(0.0, 1.0)
  (from.x + along * dx - spot.x).hypot(from.y + along * dy - spot.y)
}
