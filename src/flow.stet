// The dairy's withheld milk and its transfers, in memory, for tracing many loads at once. It finds
// the same causes as `blocking.find_causes`, which would take seconds for a thousand loads, and
// minutes if their tank was never cleaned.
import sql { Row }
import server/db { Tx }
import ./access
import ./blocking { Cause, Outflow }

// A milking, and one treatment whose period it fell in.
data Residue is Row { tank_id: Int, at: Moment, treatment_id: Int, milking_id: Int }

data Cleanout is Row { tank_id: Int, at: Moment }
data Transfer is Row { from_tank_id: Int, to_tank_id: Int, outflow: Outflow }

// Each list is in the order of time.
data Tank {
  residues: List<Residue> = [],
  transfers_in: List<Transfer> = [],
  cleaned_at: List<Moment> = [],
}

// `causes` has each residue's treatment, by its id, with no milkings.
pub type Flow { tanks: Map<Int, Tank>, causes: Map<Int, Cause> }

// The transaction has to be a snapshot, since this takes several statements.
pub fn load(edit tx: Tx) -> Flow {
  // Postgres would spend longer compiling the next query than running it.
  _ = tx.one<Text>("select set_config('jit', 'off', true)")

  // Few milkings are withheld, and `offset 0` makes Postgres start from the treatments.
  residues = tx.all<Residue>("""
    select milked.tank_id, milked.at, treatment.id as treatment_id, milked.id as milking_id
    from {access.standing_treatments()}
    cross join lateral (
      select milking.id, milking.tank_id, milking.at from {access.standing_milkings()}
      where milking.cow_id = treatment.cow_id
        and treatment.given_at <= milking.at and milking.at < treatment.withheld_until
      offset 0
    ) milked
    where treatment.given_at < treatment.withheld_until
    order by milked.at
    """)
  transfers = tx.all<Transfer>("""
    select from_tank_id, to_tank_id, at, coalesce(on_record_since, recorded_at) as on_record_since
    from {access.standing_transfers()} order by at
    """)
  cleanouts = tx.all<Cleanout>("select tank_id, at from {access.standing_cleanouts()} order by at")

  treatment_ids = Set.of(residues.map(residue => residue.treatment_id)).keys()
  causes = tx.all<Cause>("""
    select cow.id as cow_id, cow.tag as cow_tag, treatment.id as treatment_id, treatment.medicine,
      treatment.given_at, treatment.withheld_until, array[]::bigint[] as milking_ids
    from {access.standing_treatments()} join {access.cows()} on cow.id = treatment.cow_id
    where treatment.id = any({treatment_ids})
    """)

  var tanks = Map<Int, Tank>()
  for residue in residues {
    tanks.get_or_insert(residue.tank_id, Tank {}).residues.push(residue)
  }

  for transfer in transfers {
    tanks.get_or_insert(transfer.to_tank_id, Tank {}).transfers_in.push(transfer)
  }

  for cleanout in cleanouts {
    tanks.get_or_insert(cleanout.tank_id, Tank {}).cleaned_at.push(cleanout.at)
  }

  Flow { tanks, causes: Map.of(causes, cause => (cause.treatment_id, cause)) }
}

// Returns the causes in what `outflow` took from a tank.
pub fn Flow.causes_of(self, tank_id: Int, outflow: Outflow) -> List<Cause> {
  var causes = List<Cause>()
  for treatment_id, residues in @trace(tank_id, outflow).group_by(residue => residue.treatment_id) {
    var cause = @causes.get(treatment_id) else panic("each residue's treatment was loaded with it")
    cause.milking_ids = residues.map(residue => residue.milking_id).sorted()
    cause.milking_ids.dedup()
    causes.push(cause)
  }

  causes.sort_by(cause => (cause.cow_id, cause.treatment_id))
  causes
}

// Follows the milk backward. An outflow takes all that entered its tank since the last cleanout
// that came before it, and before it was on record. A residue may be returned more than once.
fn Flow.trace(self, tank_id: Int, outflow: Outflow) -> List<Residue> {
  var found = List<Residue>(), pending: List<(Int, Outflow)> = [(tank_id, outflow)]

  // For a tank and a number of cleanouts, this has the time up to which its milk has been followed.
  // So the work is in proportion to the transfers, and a circle ends.
  var followed = Map<(Int, Int), Moment>()
  while pending.pop() is some((id, taken)) {
    tank = @tanks.get(id) else continue
    cleanouts = tank.cleaned_at.partition_point(at => at < min(taken.at, taken.on_record_since))
    var since = tank.cleaned_at[..cleanouts].last()
    if followed.get((id, cleanouts)) is some(until) {
      if until >= taken.at { continue }
      since = until + 1us
    }

    followed[(id, cleanouts)] = taken.at
    found.extend(between(tank.residues, residue => residue.at, since, taken.at))
    for transfer in between(tank.transfers_in, each => each.outflow.at, since, taken.at) {
      pending.push((transfer.from_tank_id, transfer.outflow))
    }
  }

  found
}

// Both ends are included. With no `since`, it starts at the first item.
fn between<T>(items: [T], time_of: fn(T) -> Moment, since: Moment?, until: Moment) -> [T] {
  end = items.partition_point(item => time_of(item) <= until)
  start = items[..end].partition_point(item => since is some(first) and time_of(item) < first)
  items[start..end]
}
