// Where the dairy's milk went, for tracing every load at once. It finds the same causes as
// `blocking.find_causes`, which would take minutes for ten years of loads.
//
// A large dairy's withheld milkings don't fit in a request's memory, so there are three steps:
// 1. `fetch` finds where milk went, and which treatments withheld some of it on the way.
// 2. A `Pouring` says which treatments reached each load.
// 3. `Flow.causes_of` fetches the milkings of just the loads that are to be shown.
import bitset { BitSet }
import error
import graph { Graph }
import sql { Row }
import tasks
import server/db { Tx }
import ./access
import ./blocking { Cause }
import ./outflows { Collected, Transferred }
import ./residues { Residue }
import ./segments { Cleanout, SegmentId, Segments, cut_after }

pub type Flow {
  segments: Segments,
  pub readonly loads: List<Load>,  // the standing collections, oldest first
  ends: List<Moment>,              // when each place has all of its milk
  sources: Graph,                  // leads from each place to those whose milk it took
  milked_in: Map<Place, Milked>,
}

// Milk passes through places, each of which is a segment of a tank or a load.
type Place = index of Flow.ends

// The segments come first, and then a load for each collection, oldest first.
fn place_of(segment: SegmentId) -> Place { Place(Int(segment)) }
fn place_of_load(segments: Segments, position: Int) -> Place { Place(segments.all.size + position) }
fn Flow.is_load(self, place: Place) -> Bool { place >= place_of_load(@segments, 0) }

pub type Load { pub readonly collection_id: Int, place: Place }

// The treatments that withheld a milking in a segment. It's only fetched if that milk was
// collected.
data Milked is Row { segment: SegmentId, treatment_ids: List<Int> }

// ## Where milk went

// The transaction has to be a snapshot, since this takes several statements.
pub fn fetch(edit tx: Tx) -> Flow {
  // Postgres would spend longer compiling the queries on milkings than running them.
  _ = tx.one<Text>("select set_config('jit', 'off', true)")

  cleanouts = tx.all<Cleanout>("select tank_id, at from {access.standing_cleanouts()}")
  transfers = tx.all<Transferred>("""
    select * from {outflows.of_transfers(access.standing_transfers())}
    """)
  collections = tx.all<Collected>("""
    select * from {outflows.of_collections(access.standing_collections())}
    order by at, collection_id
    """)

  segments = Segments(cleanouts, transfers, collections)
  sources = link(segments, transfers, collections)
  is_collected =
    upstream_of(List.filled_by(collections.size, i => place_of_load(segments, i)), sources)

  // A request's memory peaks in this query, so the other lists are only made afterward.
  milked_in = fetch_milked(edit tx, segments, is_collected)
  ends = segments.all.map(each => each.end) + collections.map(each => cut_after(each.outflow))
  loads = List.filled_by(collections.size, i => {
    Load { collection_id: collections[i].collection_id, place: place_of_load(segments, i) }
  })

  Flow { segments, loads, ends, sources, milked_in }
}

fn fetch_milked(
  edit tx: Tx,
  segments: Segments,
  is_collected: SideTable<Place, Bool>,
) -> Map<Place, Milked> {
  collected = segments.ids().filter(segment => is_collected[place_of(segment)])
  found = tx.all<Milked>("""
    select segment, array_agg(distinct treatment_id) as treatment_ids
    from {residues.in_segments(segments, collected, access.standing_treatments())} group by segment
    """)
  Map.of(found, milked => (place_of(milked.segment), milked))
}

fn link(segments: Segments, transfers: [Transferred], collections: [Collected]) -> Graph {
  var edges = List<(Int, Int)>()
  for id: SegmentId, _ in segments.all {
    if segments.left_over_in(id) is some(source) { edges.push(edge(place_of(id), source)) }
  }

  for transfer in transfers {
    let_others_run()
    filled = place_of(segments.find(transfer.to_tank_id, transfer.outflow.at) else continue)
    for source in segments.taken_by(transfer.outflow) { edges.push(edge(filled, source)) }
  }

  for i, collection in collections {
    let_others_run()
    filled = place_of_load(segments, i)
    for source in segments.taken_by(collection.outflow) { edges.push(edge(filled, source)) }
  }

  place_count = segments.all.size + collections.size
  Graph.from_edges(place_count, edges) else panic("each edge joins two places")
}

fn edge(filled: Place, source: SegmentId) -> (Int, Int) { (Int(filled), Int(place_of(source))) }

// Says of each place whether its milk reached one of these.
fn upstream_of(places: [Place], sources: Graph) -> SideTable<Place, Bool> {
  // allow(slow-guard): it checks each place once.
  SideTable { items: sources.reached(places.map(place => Int(place))) }
}

fn let_others_run() {
  if not tasks.yield_now() { fail error.new(504, code: "timed_out") }
}

// ## The treatments in each load

// Pours the milk forward in time, so each segment is passed once, however many loads its milk goes
// on to. Milk is known by the ids of the treatments that withheld it.
pub type Pouring {
  flow: read Flow,
  onward: Graph,        // leads from each place to those that took its milk
  places: List<Place>,  // in order of their ends
  poured_count: Size = 0,
  held: SideTable<Place, BitSet>,
  finished_loads: Map<Place, BitSet> = Map(),
}

pub fn Pouring.new(flow: Flow) -> Pouring {
  places = List.filled_by(flow.ends.size, i => Place(i)).sorted_by(place => flow.ends[place])
  held = SideTable<Place, BitSet>.filled(flow.ends, BitSet.new())
  Pouring { flow, onward: flow.sources.reversed(), places, held }
}

// Returns a load's treatments, and forgets them. Any order of loads gives the same answers, but
// oldest first takes the least memory.
pub fn Pouring.take_treatments(edit self, load: Load) -> BitSet {
  while not @finished_loads.has(load.place) { @pour_next_moment() }
  @finished_loads.swap_remove(load.place) else panic("that load has been poured")
}

fn Pouring.pour_next_moment(edit self) {
  waiting = @places[@poured_count..]
  moment = @flow.ends[waiting.first() else panic("no load is taken twice")]
  ending = waiting[..waiting.find_where(place => @flow.ends[place] > moment) else waiting.size]
  @poured_count += ending.size

  for place in ending {
    milked = @flow.milked_in.get(place) else continue
    for treatment_id in milked.treatment_ids { @held[place].add(treatment_id) }
  }

  // Transfers at one moment carry milk all the way, in any order, and even in a circle.
  var pending = copy ending
  while pending.pop() is some(place) {
    let_others_run()
    for node in @onward.successors(Int(place)) {
      next = Place(node)
      if @held[next].has_all(@held[place]) { continue }
      @held.items.edit_two(Int(next), Int(place), (filled, taken) => filled.add_all(taken))
      if @flow.ends[next] == moment { pending.push(next) }
    }
  }

  for place in ending {
    treatments = replace(edit @held[place], BitSet.new())
    if @flow.is_load(place) { @finished_loads[place] = treatments }
  }
}

// ## The causes in a few loads

// Returns the causes of each of these standing collections.
pub fn Flow.causes_of(self, edit tx: Tx, collection_ids: [Int]) -> List<List<Cause>> {
  loads = collection_ids.map(id => {
    @loads.first_where(load => load.collection_id == id) else panic("that collection stands")
  })

  is_taken = upstream_of(loads.map(load => load.place), @sources)
  milked = @milked_in.filter_map((place, each) => if is_taken[place] { each } else { none })
  wanted = milked.map(each => each.segment).sorted()
  treatment_ids = Set.of(milked.flat_map(each => each.treatment_ids))
  treatments = access.standing_treatments().where("id = any({treatment_ids})")
  found = tx.all<Residue>("select * from {residues.in_segments(@segments, wanted, treatments)}")
  found_in = found.group_by(residue => place_of(residue.segment))
  blank_causes = tx.all<Cause>("""
    select cow.id as cow_id, cow.tag as cow_tag, treatment.id as treatment_id, treatment.medicine,
      treatment.given_at, treatment.withheld_until, array[]::bigint[] as milking_ids
    from {treatments} join {access.cows()} on cow.id = treatment.cow_id
    order by cow.id, treatment.id
    """)

  loads.map(load => {
    let_others_run()
    var milkings = Map<Int, List<Int>>()
    for node in @sources.reachable([Int(load.place)]) {
      for residue in found_in.get(Place(node)) else continue {
        milkings.get_or_insert(residue.treatment_id, []).push(residue.milking_id)
      }
    }

    blank_causes.filter_map(cause => {
      Cause { ..copy cause, milking_ids: (try milkings.get(cause.treatment_id)).sorted() }
    })
  })
}
