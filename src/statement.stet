// A distributor's statement for one quarter, as it was sent.
import json { Json }
import ./details { Detail }
import ./money { Amount, Currency }
import ./period { Period }

// Which statement something is about.
pub data StatementId { distributor: Text, period: Period }

StatementId is Ordered

pub type Scope = Set<StatementId>

// `items` is none if the distributor has no statement for the period.
pub data Statement { id: StatementId, items: List<Item>? }

// A line item as the distributor sent it.
pub data Item {
  recording: Recording,
  amount: Amount,
  currency: Currency,
  details: List<Detail> = [],
}

// The config chooses which fields are details, so `Page.read` reads those.
pub Item is Json { skip details }

pub type Recording = Text where not it.is_blank(), "can't be blank"
