// What's shown of a collection: the withheld milk that it took, and whether its buyer still has to
// be told.
import format { Flat }
import json { Json }
import ./blocking { Cause }
import ./collections { Collection }
import ./notices { Notice }

pub type Recall = not_needed | notified | open
pub Recall is Json { not_needed as "none" }

pub type Report {
  pub readonly collection: Flat<Collection>,
  pub readonly causes: List<Cause>,
  pub readonly notices: List<Notice>,
  pub readonly recall: Recall,
}
  claim (@recall is :not_needed) == @causes.is_empty()
  // No treatment goes untold, whatever else the buyer has heard.
  // allow(slow-guard): a report is only ever written, so this is never run.
  claim (@recall is :open) == any cause in @causes {
    not any notice in @notices { covers(notice, cause.treatment_id) }
  }

pub Report is Json

spec fn covers(notice: Notice, treatment_id: Int) -> Bool {
  notice.trail.value.voided_at is none and notice.treatment_ids.has(treatment_id)
}

fn recall_of(causes: [Cause], sent: [Notice]) -> Recall {
  if causes.is_empty() { return :not_needed }
  named = named_treatments(sent)
  if causes.all(cause => named.has(cause.treatment_id)) { :notified } else { :open }
}

pub fn named_treatments(sent: [Notice]) -> Set<Int> {
  claim every id: Int {
    result.has(id) == any notice in sent { covers(notice, id) }
  }

  var named = Set<Int>()
  for notice in sent {
    if notice.trail.value.voided_at is none { named.extend(notice.treatment_ids) }
  }

  named
}

pub fn Report.new(
  take collection: Collection,
  take causes: List<Cause>,
  take sent: List<Notice>,
) -> Report {
  recall = recall_of(causes, sent)
  Report { collection: Flat(collection), causes, notices: sent, recall }
}
