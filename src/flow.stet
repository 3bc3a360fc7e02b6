// Where the dairy's milk went, for tracing every load at once. It finds the same causes as
// `blocking.find_causes`, which would take minutes for ten years of loads.
//
// A large dairy's withheld milkings don't fit in a request's memory. So this first fetches only
// which treatments reached a load, and then the milkings of just the loads that are to be shown.
import bitset { BitSet }
import error
import graph { Graph }
import sql { Row }
import tasks
import server/db { Tx }
import ./access { Treatments }
import ./blocking { Cause }
import ./outflows { Collected, Outflow, Transferred }

data Cleanout is Row { tank_id: Int, at: Moment }

// A tank's time is cut at each cleanout, and just after each outflow. A span runs from the tank's
// previous cut until just before `end`, so all the milk that enters during it goes the same way.
data Span { tank_id: Int, end: Moment, ends_in_cleanout: Bool }

// A place is a span or a load. The spans come first, in order of tank and time, and then the loads,
// in the order of `load_ids`. Places are known by their positions.
pub type Flow {
  spans: List<Span>,
  pub readonly load_ids: List<Int>,  // the standing collections, oldest first
  ends: List<Moment>,                // when each place has all of its milk
  sources: Graph,                    // leads from each place to those whose milk it took
  milked_in: Map<Int, List<Int>>,    // by span, the treatments that withheld a milking in it
}

// The transaction has to be a snapshot, since this takes several statements.
pub fn load(edit tx: Tx) -> Flow {
  // Postgres would spend longer compiling the queries on milkings than running them.
  _ = tx.one<Text>("select set_config('jit', 'off', true)")

  cleanouts = tx.all<Cleanout>("select tank_id, at from {access.standing_cleanouts()}")
  transfers = tx.all<Transferred>("""
    select * from {outflows.of_transfers(access.standing_transfers())}
    """)
  loads = tx.all<Collected>("""
    select * from {outflows.of_collections(access.standing_collections())}
    order by at, collection_id
    """)

  spans = cut_into_spans(cleanouts, transfers, loads)
  sources = link(spans, transfers, loads)

  // allow(slow-guard): it checks each load once.
  is_collected = sources.reached(List.filled_by(loads.size, i => spans.size + i))
  collected = List.filled_by(spans.size, span => span).filter(span => is_collected[span])
  found = tx.all<Milked>("""
    select span, array_agg(distinct treatment_id) as treatment_ids
    from {residues(spans, collected, access.standing_treatments())} group by span
    """)

  Flow {
    load_ids: loads.map(each => each.collection_id),
    ends: spans.map(span => span.end) + loads.map(each => each.outflow.at + 1us),
    milked_in: Map.of(found, each => (each.span, each.treatment_ids)),
    spans,
    sources,
  }
}

// ## Spans

fn cut_into_spans(
  cleanouts: [Cleanout],
  transfers: [Transferred],
  loads: [Collected],
) -> List<Span> {
  var spans = cleanouts.map(each => {
    Span { tank_id: each.tank_id, end: each.at, ends_in_cleanout: true }
  })

  for each in transfers { spans.push(span_until(each.outflow)) }
  for each in loads { spans.push(span_until(each.outflow)) }

  // The sort is stable, so where a cleanout shares its cut, it's the one that's kept.
  spans.sort_by(span => (span.tank_id, span.end))
  spans.dedup_by(span => (span.tank_id, span.end))
  spans
}

// An outflow takes the milk that entered at its own moment too.
fn span_until(outflow: Outflow) -> Span {
  Span { tank_id: outflow.tank_id, end: outflow.at + 1us, ends_in_cleanout: false }
}

// A tank's first span has no start.
fn start_of(spans: [Span], i: Int) -> Moment? {
  before = try spans.get(i - 1)
  if before.tank_id == spans[i].tank_id { before.end } else { none }
}

// Returns none if that's after the tank's last cut, so that its milk is still there.
fn span_at(spans: [Span], tank_id: Int, at: Moment) -> Int? {
  position = spans.partition_point(span => (span.tank_id, span.end) <= (tank_id, at))
  if spans.get(position)?.tank_id == tank_id { position } else { none }
}

// An outflow takes what its tank holds. A cleanout only stops it if that came before it, and before
// it was on record, so it also takes what the tank held just before any later one.
fn spans_taken(spans: [Span], outflow: Outflow) -> List<Int> {
  last = span_at(spans, outflow.tank_id, outflow.at) else panic("there's a cut after each outflow")
  var taken: List<Int> = [last]
  for i in reverse 0..last {
    span = spans[i]
    if span.tank_id != outflow.tank_id or span.end < min(outflow.at, outflow.on_record_since) {
      break
    }

    if span.ends_in_cleanout { taken.push(i) }
  }

  taken
}

fn link(spans: [Span], transfers: [Transferred], loads: [Collected]) -> Graph {
  var edges = List<(Int, Int)>()
  for i in 1..spans.size {
    if start_of(spans, i) is not none and not spans[i - 1].ends_in_cleanout {
      edges.push((i, i - 1))
    }
  }

  for transfer in transfers {
    let_others_run()
    filled = span_at(spans, transfer.to_tank_id, transfer.outflow.at) else continue
    for taken in spans_taken(spans, transfer.outflow) { edges.push((filled, taken)) }
  }

  for i, each in loads {
    let_others_run()
    for taken in spans_taken(spans, each.outflow) { edges.push((spans.size + i, taken)) }
  }

  Graph.from_edges(spans.size + loads.size, edges) else panic("each edge joins two places")
}

fn let_others_run() {
  if not tasks.yield_now() { fail error.new(504, code: "timed_out") }
}

// ## Withheld milk

// A milking, and one treatment whose period it fell in.
data Residue is Row { span: Int, treatment_id: Int, milking_id: Int }

data Milked is Row { span: Int, treatment_ids: List<Int> }

// Has these treatments' residues in the wanted spans, which have to be in order.
//
// A join would let Postgres compare every milking with every span, so this finds a milking's span
// by `width_bucket`, which is a binary search. That takes a single key, so a tank and the rank of a
// time make one. `bounds` has each span's start and end, and a milking is in a span if it has
// passed an odd number of them. Few milkings are withheld, and `offset 0` makes Postgres start from
// the treatments.
fn residues(spans: [Span], wanted: [Int], treatments: sql.Rows<Treatments>) -> sql.Rows<Residue> {
  var times = wanted.map(i => spans[i].end) + wanted.filter_map(i => start_of(spans, i))
  times.sort()
  times.dedup()

  var bounds = List<Int>()
  for i in wanted {
    for bound in [start_of(spans, i), some(spans[i].end)] {
      rank = if bound is some(at) { times.partition_point(time => time <= at) } else { 0 }
      bounds.push(spans[i].tank_id * (times.size + 1) + rank)
    }
  }

  """
    select ({wanted}::bigint[])[milked.passed / 2 + 1] as span,
      treatment.id as treatment_id, milked.id as milking_id
    from {treatments}
    cross join lateral (
      select milking.id, width_bucket(
        milking.tank_id * {times.size + 1} + width_bucket(milking.at, {times}::timestamptz[]),
        {bounds}::bigint[]) as passed
      from {access.standing_milkings()}
      where milking.cow_id = treatment.cow_id
        and treatment.given_at <= milking.at and milking.at < treatment.withheld_until
      offset 0
    ) milked
    where treatment.given_at < treatment.withheld_until and milked.passed % 2 = 1
    """
}

// Calls `visit` with each position in `load_ids`, in order, and the treatments in that load. It
// pours the milk forward, so each span is passed once, however many loads its milk goes on to.
pub fn Flow.each_load(self, visit: fn(Int, BitSet) fails error.Error) {
  onward = @sources.reversed()
  var held = List.filled(@ends.size, BitSet.new())
  places = List.filled_by(@ends.size, place => place).sorted_by(place => @ends[place])
  for ending in places.chunks_by(place => @ends[place]) {
    for place in ending {
      for treatment_id in @milked_in.get(place) else continue { held[place].add(treatment_id) }
    }

    // Transfers at one moment carry milk all the way, in any order, and even in a circle.
    var pending = copy ending
    while pending.pop() is some(place) {
      let_others_run()
      for next in onward.successors(place) {
        if held[next].has_all(held[place]) { continue }
        held.edit_two(next, place, (filled, taken) => filled.add_all(taken))
        if @ends[next] == @ends[place] { pending.push(next) }
      }
    }

    for place in ending {
      if place >= @spans.size { visit(place - @spans.size, held[place]) }
      held[place] = BitSet.new()
    }
  }
}

// Returns the causes of each of these standing collections.
pub fn Flow.causes_of(self, edit tx: Tx, load_ids: [Int]) -> List<List<Cause>> {
  places = load_ids.map(id => @spans.size + (@load_ids.find(id) else panic("that load stands")))

  // allow(slow-guard): it checks each load of the page once.
  is_taken = @sources.reached(places)
  wanted = @milked_in.keys().filter(span => is_taken[span]).sorted()
  treatment_ids = Set.of(wanted.flat_map(span => @milked_in[span]))
  treatments = access.standing_treatments().where("id = any({treatment_ids})")
  found = tx.all<Residue>("select * from {residues(@spans, wanted, treatments)}")
  found_in = found.group_by(residue => residue.span)
  blank_causes = tx.all<Cause>("""
    select cow.id as cow_id, cow.tag as cow_tag, treatment.id as treatment_id, treatment.medicine,
      treatment.given_at, treatment.withheld_until, array[]::bigint[] as milking_ids
    from {treatments} join {access.cows()} on cow.id = treatment.cow_id
    order by cow.id, treatment.id
    """)

  places.map(place => {
    let_others_run()
    var milkings = Map<Int, List<Int>>()
    for span in @sources.reachable([place]) {
      for residue in found_in.get(span) else continue {
        milkings.get_or_insert(residue.treatment_id, []).push(residue.milking_id)
      }
    }

    blank_causes.filter_map(cause => {
      Cause { ..copy cause, milking_ids: (try milkings.get(cause.treatment_id)).sorted() }
    })
  })
}
