// Where the dairy's milk went, for tracing every load at once. It finds the same causes as
// `blocking.find_causes`, which would take minutes for ten years of loads.
//
// A large dairy's withheld milkings don't fit in a request's memory, so there are three steps:
// 1. `fetch` finds where milk went, and which treatments withheld some of it on the way.
// 2. A `Pouring` says which treatments reached each load.
// 3. `Flow.causes_of` fetches the milkings of just the loads that are to be shown.
import bitset { BitSet }
import error
import graph { Graph }
import sql { Row }
import tasks
import server/db { Tx }
import ./access
import ./blocking { Cause }
import ./outflows { Collected, Transferred }
import ./residues { Residue }
import ./segments { Cleanout, SegmentId, Segments, cut_after }

pub type Flow {
  segments: Segments,
  pub readonly loads: List<Load>,  // the standing collections, oldest first
  ends: List<Moment>,              // when each place has all of its milk
  sources: Graph,                  // leads from each place to those whose milk it took
  milked_in: Map<Place, Milked> = Map(),
}

// Milk passes through places, each of which is a segment of a tank or a load.
type Place = index of Flow.ends

// The segments are the first places, and each load says which place it is.
fn place_of(segment: SegmentId) -> Place { Place(Int(segment)) }
fn Flow.is_segment(self, place: Place) -> Bool { Int(place) < @segments.all.size }
pub type Load { pub readonly collection_id: Int, place: Place }

// The treatments that withheld a milking in a segment. It's only fetched if that milk was
// collected.
data Milked is Row { segment: SegmentId, treatment_ids: List<Int> }

// ## Where milk went

// The transaction has to be a snapshot, since this takes several statements.
pub fn fetch(edit tx: Tx) -> Flow {
  // Postgres would spend longer compiling the queries on milkings than running them.
  _ = tx.one<Text>("select set_config('jit', 'off', true)")

  cleanouts = tx.all<Cleanout>("select tank_id, at from {access.standing_cleanouts()}")
  transfers = tx.all<Transferred>("""
    select * from {outflows.of_transfers(access.standing_transfers())}
    """)
  collections = tx.all<Collected>("""
    select * from {outflows.of_collections(access.standing_collections())}
    order by at, collection_id
    """)

  var flow = Flow(Segments(cleanouts, transfers, collections), transfers, collections)
  is_collected = flow.reaches_any_of(flow.loads)
  collected = flow.segments.ids().filter(segment => is_collected[place_of(segment)])
  withheld = residues.in_segments(flow.segments, collected, access.standing_treatments())
  found = tx.all<Milked>("""
    select segment, array_agg(distinct treatment_id) as treatment_ids from {withheld}
    group by segment
    """)

  flow.milked_in = Map.of(found, milked => (place_of(milked.segment), milked))
  flow
}

fn Flow.new(take segments: Segments, transfers: [Transferred], collections: [Collected]) -> Flow {
  var ends = segments.all.map(segment => segment.end), edges = List<(Int, Int)>()
  for id: SegmentId, _ in segments.all {
    if segments.left_over_in(id) is some(source) { edges.push(edge(place_of(id), source)) }
  }

  for transfer in transfers {
    let_others_run()
    filled = segments.find(transfer.to_tank_id, transfer.outflow.at) else continue
    for source in segments.taken_by(transfer.outflow) { edges.push(edge(place_of(filled), source)) }
  }

  var loads = List<Load>()
  for collection in collections {
    let_others_run()
    place = Place(ends.size)
    ends.push(cut_after(collection.outflow))
    loads.push(Load { collection_id: collection.collection_id, place })
    for source in segments.taken_by(collection.outflow) { edges.push(edge(place, source)) }
  }

  sources = Graph.from_edges(ends.size, edges) else panic("each edge joins two places")
  Flow { segments, loads, ends, sources }
}

fn edge(filled: Place, source: SegmentId) -> (Int, Int) { (Int(filled), Int(place_of(source))) }

// Says of each place whether its milk is in one of these loads.
fn Flow.reaches_any_of(self, loads: [Load]) -> SideTable<Place, Bool> {
  // allow(slow-guard): it checks each load once.
  SideTable { items: @sources.reached(loads.map(load => Int(load.place))) }
}

fn let_others_run() {
  if not tasks.yield_now() { fail error.new(504, code: "timed_out") }
}

// ## The treatments in each load

// Pours the milk forward in time, so each segment is passed once, however many loads its milk goes
// on to. Milk is known by the ids of the treatments that withheld it.
pub type Pouring {
  flow: read Flow,
  onward: Graph,         // leads from each place to those that took its milk
  waiting: List<Place>,  // those that haven't been poured, latest first
  held: SideTable<Place, BitSet>,
  finished_loads: Map<Place, BitSet> = Map(),
}

pub fn Pouring.new(flow: Flow) -> Pouring {
  var waiting = List.filled_by(flow.ends.size, i => Place(i)).sorted_by(place => flow.ends[place])
  waiting.reverse()
  held = SideTable<Place, BitSet>.filled(flow.ends, BitSet.new())
  Pouring { flow, onward: flow.sources.reversed(), waiting, held }
}

// Returns a load's treatments, and forgets them. Any order of loads gives the same answers, but
// oldest first takes the least memory.
pub fn Pouring.take_treatments(edit self, load: Load) -> BitSet {
  while not @finished_loads.has(load.place) { @pour_next_moment() }
  @finished_loads.swap_remove(load.place) else panic("that load has been poured")
}

fn Pouring.pour_next_moment(edit self) {
  moment = @flow.ends[@waiting.last() else panic("no load is taken twice")]
  var ending = List<Place>()
  while @waiting.last() is some(place) and @flow.ends[place] == moment {
    ending.push(place)
    _ = @waiting.pop()
  }

  for place in ending {
    milked = @flow.milked_in.get(place) else continue
    for treatment_id in milked.treatment_ids { @held[place].add(treatment_id) }
  }

  // Transfers at one moment carry milk all the way, in any order, and even in a circle.
  var pending = copy ending
  while pending.pop() is some(place) {
    let_others_run()
    for node in @onward.successors(Int(place)) {
      next = Place(node)
      if @held[next].has_all(@held[place]) { continue }
      @held.items.edit_two(Int(next), Int(place), (filled, taken) => filled.add_all(taken))
      if @flow.ends[next] == moment { pending.push(next) }
    }
  }

  for place in ending {
    treatments = replace(edit @held[place], BitSet.new())
    if not @flow.is_segment(place) { @finished_loads[place] = treatments }
  }
}

// ## The causes in a few loads

// Returns the causes of each of these standing collections.
pub fn Flow.causes_of(self, edit tx: Tx, collection_ids: [Int]) -> List<List<Cause>> {
  loads = collection_ids.map(id => {
    @loads.first_where(load => load.collection_id == id) else panic("that collection stands")
  })

  is_taken = @reaches_any_of(loads)
  milked = @milked_in.filter_map((place, each) => if is_taken[place] { each } else { none })
  wanted = milked.map(each => each.segment).sorted()
  treatment_ids = Set.of(milked.flat_map(each => each.treatment_ids))
  treatments = access.standing_treatments().where("id = any({treatment_ids})")
  found = tx.all<Residue>("select * from {residues.in_segments(@segments, wanted, treatments)}")
  found_in = found.group_by(residue => place_of(residue.segment))
  blank_causes = tx.all<Cause>("""
    select cow.id as cow_id, cow.tag as cow_tag, treatment.id as treatment_id, treatment.medicine,
      treatment.given_at, treatment.withheld_until, array[]::bigint[] as milking_ids
    from {treatments} join {access.cows()} on cow.id = treatment.cow_id
    order by cow.id, treatment.id
    """)

  loads.map(load => {
    let_others_run()
    var milkings = Map<Int, List<Int>>()
    for node in @sources.reachable([Int(load.place)]) {
      for residue in found_in.get(Place(node)) else continue {
        milkings.get_or_insert(residue.treatment_id, []).push(residue.milking_id)
      }
    }

    blank_causes.filter_map(cause => {
      Cause { ..copy cause, milking_ids: (try milkings.get(cause.treatment_id)).sorted() }
    })
  })
}
