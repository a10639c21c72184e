// What a customer says about their repairs, whether it's for a quote or a decision.
import server/http
import ./lines { RepairNumbers }

pub data Choice {
  approve: RepairNumbers = [],
  decline: RepairNumbers = [],
  stop: RepairNumbers = [],
}

pub Choice is http.Query
