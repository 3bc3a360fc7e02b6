// The loads whose buyers still have to be told. Nothing about that is stored, so a late, corrected
// or voided entry counts at once.
import error
import tasks
import server/db { Page, PageRequest, Tx }
import server/http
import server/verbs { Verbs }
import ./access { Identity, Reader }
import ./collections { Collection }
import ./flow
import ./inputs { Paging }
import ./notices
import ./reports { Report }

pub fn add_routes(edit router: http.Router<Identity>) { router.query("GET /recalls", list_recalls) }

fn list_recalls(_: Reader, edit tx: Tx, paging: Paging) -> Page<Report> {
  claim if succeeds {
    every report in result.items { report.recall is :open }
  }

  wanted = paging.page()
  var open = find_open(edit tx, wanted)

  // Paging through just the open ones gives a `next` only if there's one more.
  ids = open.map(report => report.collection.value.id.value)
  rows = access.collections().where("id = any({ids})")
  next = tx.page<Collection>(rows, "at desc, id desc", wanted).next
  open.truncate(wanted.limit)
  Page { items: open, next }
}

const batch_size = 500

// Stops when it has one more than the page needs, or else at the oldest collection.
fn find_open(edit tx: Tx, wanted: PageRequest) -> List<Report> {
  claim if succeeds {
    every report in result { report.recall is :open }
  }

  milk = flow.load(edit tx)
  var open = List<Report>(), request = PageRequest { after: wanted.after, limit: batch_size }
  loop {
    batch = tx.page<Collection>(access.standing_collections(), "at desc, id desc", request)
    ids = batch.items.map(collection => collection.id.value)
    sent = notices.find_all(edit tx, ids).group_by(notice => notice.collection_id)
    for collection in batch.items {
      if not tasks.yield_now() { fail error.new(504, code: "timed_out") }

      causes = milk.causes_of(collection.tank_id, collection.outflow())
      report = Report(collection, causes, sent.get(collection.id.value) else [])
      if report.recall is :open { open.push(report) }
      if open.size > wanted.limit { return open }
    }

    if batch.next is none { return open }
    request.after = batch.next
  }
}
