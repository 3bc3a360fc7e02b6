// The loads whose buyers still have to be told. Nothing about that is stored, so a late, corrected
// or voided entry counts at once.
import server/db { Page, Tx }
import server/http
import server/verbs { Verbs }
import ./access { Identity, Reader }
import ./collections { Collection }
import ./flow { Flow, Pouring }
import ./inputs { Paging }
import ./notices { Notice }
import ./reports { Report }

// The time limit is the default. But unless the route names it, only two calls on a core may
// compute for longer than `cpu` in all, and the rest get 500. With it, `cpu` only limits each
// stretch, such as sorting a million segments.
const limits = http.Options { time_limit: 30s, cpu: 2s }

pub fn add_routes(edit router: http.Router<Identity>) {
  router.with(limits, group => group.query("GET /recalls", list_recalls))
}

fn list_recalls(_: Reader, edit tx: Tx, paging: Paging) -> Page<Report> {
  claim if succeeds {
    every report in result.items { report.recall is :open }
  }

  milk = flow.fetch(edit tx)
  open_ids = find_open(edit tx, milk)
  rows = access.collections().where("id = any({open_ids})")
  page = tx.page<Collection>(rows, "at desc, id desc", paging.page())

  ids = page.items.map(collection => collection.id.value)
  sent = notices_by_collection(edit tx, ids)
  var items = List<Report>()
  for i, causes in take milk.causes_of(edit tx, ids) {
    report = Report(page.items[i], causes, sent.get(ids[i]) else [])
    if report.recall is not :open { panic("a load with an untold treatment is open") }
    items.push(report)
  }

  Page { items, next: page.next }
}

// The notices of this many loads are in memory at once.
const batch_size = 500

// Returns the id of every load that has a treatment which no standing notice names.
fn find_open(edit tx: Tx, milk: Flow) -> List<Int> {
  var open = List<Int>(), pouring = Pouring(milk)
  for batch in milk.loads.chunks(batch_size) {
    sent = notices_by_collection(edit tx, batch.map(load => load.collection_id))
    for load in batch {
      named = reports.named_treatments(sent.get(load.collection_id) else [])
      treatments = pouring.take_treatments(load)
      if treatments.iter().any(id => not named.has(id)) { open.push(load.collection_id) }
    }
  }

  open
}

fn notices_by_collection(edit tx: Tx, ids: [Int]) -> Map<Int, List<Notice>> {
  notices.find_all(edit tx, ids).group_by(notice => notice.collection_id)
}
