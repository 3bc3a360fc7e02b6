// Cuts each tank's time into segments: at each cleanout, and just after each outflow. So all the
// milk that enters a tank during one segment goes the same way.
import sql { Row }
import ./outflows { Collected, Outflow, Transferred }

pub data Cleanout is Row { tank_id: Int, at: Moment }

// Runs from its tank's previous cut until just before `end`.
pub data Segment { tank_id: Int, end: Moment, ends_in_cleanout: Bool }

// They're in order of tank, and then of time.
pub type Segments { pub readonly all: List<Segment> }
pub type SegmentId = index of Segments.all

// A query has it as a number.
pub SegmentId is StandIn {
  fn stand_in(self) -> Int { Int(self) }
  fn from_stand_in(take number: Int) -> SegmentId? { SegmentId(try u32.of(number)) }
}

pub fn Segments.new(
  cleanouts: [Cleanout],
  transfers: [Transferred],
  collections: [Collected],
) -> Segments {
  var all = cleanouts.map(each => {
    Segment { tank_id: each.tank_id, end: each.at, ends_in_cleanout: true }
  })

  for each in transfers { all.push(segment_until(each.outflow)) }
  for each in collections { all.push(segment_until(each.outflow)) }

  // The sort is stable, so where a cleanout shares its cut, it's the one that's kept.
  all.sort_by(segment => (segment.tank_id, segment.end))
  all.dedup_by(segment => (segment.tank_id, segment.end))
  Segments { all }
}

fn segment_until(outflow: Outflow) -> Segment {
  Segment { tank_id: outflow.tank_id, end: cut_after(outflow), ends_in_cleanout: false }
}

// An outflow takes the milk that entered at its own moment too.
pub fn cut_after(outflow: Outflow) -> Moment { outflow.at + 1us }

pub fn Segments.ids(self) -> List<SegmentId> { List.filled_by(@all.size, i => SegmentId(i)) }

// Returns none for a tank's first segment.
fn Segments.previous(self, id: SegmentId) -> SegmentId? {
  position = Int(id) - 1
  if @all.get(position)?.tank_id == id.tank_id { SegmentId(position) } else { none }
}

// A tank's first segment has no start.
pub fn Segments.start_of(self, id: SegmentId) -> Moment? { (try @previous(id)).end }

// Returns the segment whose milk was still in the tank when this one began.
pub fn Segments.left_over_in(self, id: SegmentId) -> SegmentId? {
  previous = try @previous(id)
  if previous.ends_in_cleanout { none } else { previous }
}

// Returns none if that's after the tank's last cut, so that its milk is still there.
pub fn Segments.find(self, tank_id: Int, at: Moment) -> SegmentId? {
  position = @all.partition_point(segment => (segment.tank_id, segment.end) <= (tank_id, at))
  if @all.get(position)?.tank_id == tank_id { SegmentId(position) } else { none }
}

// An outflow takes what its tank holds. A cleanout only stops it if that came before it, and before
// it was on record, so it also takes what the tank held just before any later one.
pub fn Segments.taken_by(self, outflow: Outflow) -> List<SegmentId> {
  var id = @find(outflow.tank_id, outflow.at) else panic("there's a cut after each outflow")
  var taken: List<SegmentId> = [id]
  while @previous(id) is some(earlier) and earlier.end >= min(outflow.at, outflow.on_record_since) {
    if earlier.ends_in_cleanout { taken.push(earlier) }
    id = earlier
  }

  taken
}
