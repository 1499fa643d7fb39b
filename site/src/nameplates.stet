// Where a strip's trains are drawn, and where their names and states go so that all can be read.
import ./area { Area }
import ./frame { Frame }
import ./mover
import ./path
import ./railway { Direction, Track }
import ./scene { Sighting }

// These are distances across a strip: from its middle to a slow track, and from that to the fast
// track and to the siding.
const slow_distance = 15.0
const fast_distance = 22.0
pub const siding_distance = 40.0

// On four tracks, every plate is beyond the fast one's signals.
const four_track_margin = 51.0

// These are the sizes that strip.css gives to the lettering.
const name_size = 12.0
const state_size = 10.5

// Which part of a text is at its `x`, by SVG's name for it.
pub table Anchor | share: F64 {
  start          | 0.0
  middle         | 0.5
  end            | 1.0
}

// A train's name, over its state if it has one. `x` and `y` are from the middle of the train's
// `body`, and it has been `slid` that far along the strip to get clear.
pub data Nameplate { train: Sighting, body: Area, anchor: Anchor, x: F64, y: F64, slid: F64 = 0.0 }

// Trains keep left, so the Down tracks are on the right of the screen. The fast ones are outermost.
pub fn track_x(track: Track) -> F64 {
  path.heading(track.direction) * (slow_distance + fast_distance * mover.fast_share_of(track.line))
}

fn body_of(train: Sighting, frame: Frame) -> Area {
  out = slow_distance + fast_distance * train.fast_share + siding_distance * train.siding_share
  Area { x: out * side_of(train), y: frame.y(train.place), width: 12.0, height: 25.0 }
}

fn side_of(train: Sighting) -> F64 { path.heading(train.track.direction) }

pub fn Nameplate.name_y(self) -> F64 {
  @y + @slid - if @train.state == :running { 0.0 } else { 6.0 }
}

pub fn Nameplate.state_y(self) -> F64 { @y + @slid + 7.0 }

// Whether it's so far from its train, or across another track, that it needs a line to lead there.
pub fn Nameplate.is_adrift(self) -> Bool { @slid.abs() > 14.0 or @x.abs() > fast_distance }

pub fn Nameplate.areas(self) -> List<Area> {
  name = @area_of(@train.name, name_size, @name_y())
  if @train.state == :running { return [name] }
  [name, @area_of(@train.state.label, state_size, @state_y())]
}

fn Nameplate.area_of(self, text: Str, size: F64, y: F64) -> Area {
  centered = Area.of_text(text, size, @body.x + @x, @body.y + y)
  Area { ..centered, x: centered.x + (0.5 - @anchor.share) * centered.width }
}

// A plate for each train, in the same order, on a strip of this width. None touches another, or any
// train.
pub fn arrange(trains: [Sighting], frame: Frame, width: F64) -> List<Nameplate> {
  plates = Direction.all.flat_map(side => {
    column = trains.filter(train => train.track.direction == side).sorted_by(train => train.place)
    best_spread(column, frame, width)
  })

  plates.sorted_by(plate => plate.train.train)
}

// Of all the ways to part one side's trains, this moves their plates the least.
fn best_spread(column: [Sighting], frame: Frame, width: F64) -> List<Nameplate> {
  var choices = List<List<Nameplate>>()
  for parting in 0..=column.size {
    // With a head start, the two plates at the parting share the move between them.
    for head_start in [0.0, 3.0] {
      choices.push(spread(column, parting, head_start, frame, width))
    }
  }

  choices.min_by(plates => cost(plates, frame)) else panic("It can always be parted at its top.")
}

fn cost(plates: [Nameplate], frame: Frame) -> (Int, F64) {
  (plates.count(plate => plate.has_slid_off(frame)), plates.sum(plate => plate.slid * plate.slid))
}

fn Nameplate.has_slid_off(self, frame: Frame) -> Bool {
  @slid != 0.0 and @areas().any(area => area.top() < 0.0 or area.bottom() > frame.height())
}

// A plate is on the outer side of its train. Those from `parting` on slide down the strip as far as
// they have to, and those before it slide up. The siding's plate then takes what room is left.
fn spread(
  column: [Sighting],
  parting: Size,
  head_start: F64,
  frame: Frame,
  width: F64,
) -> List<Nameplate> {
  var taken = column.map(train => body_of(train, frame)), plates = List<Nameplate>()
  moves = column[parting..].map(train => (train, 1.0))
    + column[..parting].reversed().map(train => (train, -1.0))
  for (train, way) in moves.sorted_by(((train, _)) => is_in_siding(train)) {
    body = body_of(train, frame)
    plate = if is_in_siding(train) {
      at_an_end(train, body, width, taken)
    } else {
      slid = if plates.is_empty() { head_start * way } else { 0.0 }
      at_the_side(train, body, slid, frame).inside(width).slid_clear(way, taken)
    }

    taken.extend(plate.areas())
    plates.push(plate)
  }

  plates
}

fn is_in_siding(train: Sighting) -> Bool { train.siding_share > 0.5 }

// It's next to its train, or on four tracks beyond them all.
fn at_the_side(train: Sighting, body: Area, slid: F64, frame: Frame) -> Nameplate {
  anchor = if train.track.direction == :down { Anchor.start } else { Anchor.end }
  out = if frame.has_four_tracks { four_track_margin - body.x.abs() } else { 12.0 }
  plate = Nameplate { train, body, anchor, x: side_of(train) * out, y: 0.0, slid }
  if frame.has_four_tracks { plate.off_the_ends(frame) } else { plate }
}

// The siding has no room beside it, so its plate is ahead. If that's taken, it goes behind, or
// nearer the strip's edge.
fn at_an_end(train: Sighting, body: Area, width: F64, taken: [Area]) -> Nameplate {
  side = side_of(train)
  [(0.0, side), (0.0, -side), (12.0, side), (12.0, -side)]
      .map(((out, way)) => {
        plate = Nameplate { train, body, anchor: :middle, x: out * side, y: 27.0 * way }
        plate.inside(width).slid_clear(way, taken)
      })
      .min_by(plate => plate.slid.abs())
    else panic("There are four to choose from.")
}

// Draws it in from the strip's edge, if it would be cut off there.
fn Nameplate.inside(self, width: F64) -> Nameplate {
  var overhang = 0.0
  for area in @areas() {
    overhang = max(overhang, area.x.abs() + (area.width - width) / 2.0)
  }

  Nameplate { ..self, x: @x - overhang * side_of(@train) }
}

// Draws it in from the top or the bottom, where its train is just coming or going.
fn Nameplate.off_the_ends(self, frame: Frame) -> Nameplate {
  var shift = 0.0
  for area in @areas() {
    if area.top() < 1.0 { shift = max(shift, 1.0 - area.top()) }
    if area.bottom() > frame.height() - 1.0 {
      shift = min(shift, frame.height() - 1.0 - area.bottom())
    }
  }

  Nameplate { ..self, y: @y + shift }
}

fn Nameplate.slid_clear(take self, way: F64, taken: [Area]) -> Nameplate {
  while not @areas().all(area => area.is_clear_of(taken)) { @slid += way }
  self
}
