// Finds the withheld milkings in some segments.
//
// A join would let Postgres compare every milking with every segment, so the query finds a
// milking's segment by `width_bucket`, which is a binary search.
import sql { Row }
import ./access { Treatments }
import ./segments { SegmentId, Segments }

// A milking, and one treatment whose period it fell in.
pub data Residue is Row { segment: SegmentId, treatment_id: Int, milking_id: Int }

// `width_bucket` searches by one number, so a tank and a time are packed into a key. That's
// `tank_id * per_tank + rank`, where a time's rank is how many of `times` it has reached.
data SearchKeys {
  times: List<Moment>,  // when any of the segments starts or ends, in order
  per_tank: Int,
  bounds: List<Int>,  // the keys of each segment's start and end, in order
}

fn SearchKeys.new(segments: Segments, wanted: [SegmentId]) -> SearchKeys {
  var times = wanted.map(id => id.end) + wanted.filter_map(id => segments.start_of(id))
  times.sort()
  times.dedup()

  per_tank = times.size + 1
  var bounds = List<Int>()
  for id in wanted {
    for bound in [segments.start_of(id), some(id.end)] {
      rank = if bound is some(at) { times.partition_point(time => time <= at) } else { 0 }
      bounds.push(id.tank_id * per_tank + rank)
    }
  }

  SearchKeys { times, per_tank, bounds }
}

// Has these treatments' residues in the wanted segments, which have to be in order.
//
// A milking is in a segment if its key has passed an odd number of bounds. Few milkings are
// withheld, and `offset 0` makes Postgres start from the treatments.
pub fn in_segments(
  segments: Segments,
  wanted: [SegmentId],
  treatments: sql.Rows<Treatments>,
) -> sql.Rows<Residue> {
  keys = SearchKeys(segments, wanted)
  """
    select ({wanted}::bigint[])[milked.passed / 2 + 1] as segment,
      treatment.id as treatment_id, milked.id as milking_id
    from {treatments}
    cross join lateral (
      select milking.id, width_bucket(
        milking.tank_id * {keys.per_tank} + width_bucket(milking.at, {keys.times}::timestamptz[]),
        {keys.bounds}::bigint[]) as passed
      from {access.standing_milkings()}
      where milking.cow_id = treatment.cow_id
        and treatment.given_at <= milking.at and milking.at < treatment.withheld_until
      offset 0
    ) milked
    where treatment.given_at < treatment.withheld_until and milked.passed % 2 = 1
    """
}
