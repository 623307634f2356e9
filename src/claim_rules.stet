// What may be claimed, and what may become of a claim line.
import json { Json }
import sql { Row }

// A live line is one that the provider is asking to be paid for, or keeps the payment for.
pub table Status | is_live: Bool {
  submitted      | true
  paid           | true
  rejected       | false
  withdrawn      | false
  repayment_due  | false
  repaid         | false
}

pub Status is Json
pub Status is Row

// What a coordinator can enter for a line. A refusal names the status that they were asking for.
pub table Action | asks_for: Status {
  pay            | :paid
  reject         | :rejected
  withdraw       | :withdrawn
  repay          | :repaid
}

// It's none if the action is refused. A line that's both paid and withdrawn, in either order, has
// money that has to go back.
pub table status_after(current: Status, action: Action) -> Status? {
  :submitted              | :pay      => :paid
  :withdrawn              | :pay      => :repayment_due
  :submitted              | :reject   => :rejected
  :submitted or :rejected | :withdraw => :withdrawn
  :paid                   | :withdraw => :repayment_due
  :repayment_due          | :repay    => :repaid
  _                       | _         => none
}

spec fn can_become(current: Status, next: Status) -> Bool {
  any action: Action { status_after(current, action) == next }
}

// A version that has stopped being live never comes back, since another may have replaced it.
claim every current: Status, next: Status {
  if can_become(current, next) and next.is_live { current.is_live }
}

// Money that has been paid is kept track of until it's repaid.
claim every current: Status, next: Status {
  if current is :paid | :repayment_due and can_become(current, next) {
    next is :repayment_due | :repaid
  }
}

// Nothing that's done here stops the funder paying a line that it hasn't answered, so there's
// always a way to keep track of that money.
claim every next: Status {
  if can_become(:submitted, next) and next is not :paid | :rejected {
    can_become(next, :repayment_due)
  }
}

pub type Refusal = still_live | repayment_due | replaced

// `history` has the status of each of a line's versions, which are numbered from 1.
pub fn refusal_to_resubmit(history: [Status], version: Int) -> Refusal? {
  // The new version would be the only live one.
  claim if result is none {
    (history + [Status.submitted]).count(status => status.is_live) == 1
  }

  // Nobody is charged again while the funder has yet to answer, or has paid and not been repaid.
  claim if history.has(:submitted) or history.has(:paid) or history.has(:repayment_due) {
    result is not none
  }

  // A rejected, withdrawn or repaid line can be resubmitted.
  claim if version == history.size
      and history.all(status => status is :rejected | :withdrawn | :repaid) {
    result is none
  }

  if version != history.size { return :replaced }
  if history.any(status => status.is_live) { return :still_live }
  if history.has(:repayment_due) { :repayment_due } else { none }
}

// Nobody is paid twice. Whatever is done with a paid line, that alone never lets it be claimed
// again.
claim every history: [Status], version: Int {
  if history.size <= Size.max_items() and history.any(status => can_become(:paid, status)) {
    refusal_to_resubmit(history, version) is not none
  }
}

// Returns how many of a share's minutes can be claimed against an agreement line.
pub fn claimable(share: Size, funded: Size, already_claimed: Size) -> Size {
  require already_claimed <= funded

  claim result <= share and already_claimed + result <= funded
  claim result == share or already_claimed + result == funded

  min(share, funded - already_claimed)
}

expect claimable(80, 600, 0) == 80
expect claimable(80, 600, 570) == 30
expect claimable(80, 600, 600) == 0

// One of a person's shares of an outing, with the state of its agreement line.
pub data Due is Row {
  participant_id: Int,
  agreement_line_id: Int,
  minutes: Size,
  funded_minutes: Size,
  claimed_minutes: Size,  // for other outings
}

pub data Portion is Json, Row { agreement_line_id: Int, minutes: Int }

spec fn is_too_high(portions: [Portion], due: [Due]) -> Bool {
  any portion in portions {
    every share in due {
      share.agreement_line_id != portion.agreement_line_id or share.minutes < portion.minutes
    }
  }
}

// Returns the portions of a new line for one person's shares. They're empty if nothing is funded.
pub fn portions_for(due: [Due]) -> List<Portion> {
  claim not is_too_high(result, due)

  // Nothing that's funded is left out.
  claim every share in due {
    minutes = min(share.minutes, share.funded_minutes - share.claimed_minutes)
    minutes == 0 or result.has(Portion { agreement_line_id: share.agreement_line_id, minutes })
  }

  portions = due.map(share => Portion {
    agreement_line_id: share.agreement_line_id,
    minutes: claimable(share.minutes, share.funded_minutes, share.claimed_minutes),
  })

  portions.filter(portion => portion.minutes > 0)
}

// ## Corrections

// What an approved correction does about someone whose share it changes.
pub table Outcome | withdraws: Bool | claims_anew: Bool {
  replaced        | true            | true
  withdrawn       | true            | false
  repayment_due   | true            | false
  claimed         | false           | true
  left_alone      | false           | false
}

pub Outcome is Json { left_alone as "none" }

// One version of a person's claim line for an outing.
pub data Version {
  id: Int,
  number: Int,
  status: Status,
  portions: List<Portion>,
  withdrawn_by_approval: Bool,
}

// Where a person stands on an outing. The defaults are for someone who has never had a line there.
pub data Standing {
  latest: Version? = none,         // No earlier version can be live.
  awaits_repayment: Bool = false,  // It's true if any of their versions does.
}

spec fn Standing.has_status(self, status: Status) -> Bool {
  @latest is some(line) and line.status == status
}

spec fn Standing.was_withdrawn_by_approval(self) -> Bool {
  @latest is some(line) and line.status == :withdrawn and line.withdrawn_by_approval
}

// `due` has the person's shares after the correction, and `was_claimed` says whether the outing had
// a live line before it.
pub fn outcome(standing: Standing, due: [Due], was_claimed: Bool) -> Outcome {
  // No line that stays live is too high.
  claim if standing.latest is some(line) and line.status.is_live and not result.withdraws {
    not is_too_high(line.portions, due)
  }

  // Nothing that was paid is claimed again, and an approval only brings back what one withdrew.
  claim if result.claims_anew {
    standing.latest is none
      or (standing.has_status(:submitted) and result.withdraws)
      or standing.was_withdrawn_by_approval()
  }

  claim if standing.awaits_repayment { not result.claims_anew }

  // Only a live line is withdrawn, and money only has to go back if too much was paid.
  claim if result.withdraws {
    standing.has_status(:submitted) or standing.has_status(:paid)
  }

  claim if standing.latest is some(line) and line.status == :paid {
    result
      == if is_too_high(line.portions, due) { Outcome.repayment_due } else { Outcome.left_alone }
  }

  // The provider doesn't lose what it could still claim, and never sends an empty line.
  claim if standing.latest is some(line) and line.status == :submitted and not result.claims_anew {
    if result.withdraws {
      portions_for(due).is_empty()
        or (standing.awaits_repayment and portions_for(due) != line.portions)
    } else {
      portions_for(due) == line.portions
    }
  }

  claim if standing.latest is none and not standing.awaits_repayment {
    result.claims_anew == (was_claimed and not portions_for(due).is_empty())
  }

  claim if standing.was_withdrawn_by_approval() and not standing.awaits_repayment {
    result.claims_anew == not portions_for(due).is_empty()
  }

  claim if result.claims_anew { not portions_for(due).is_empty() }

  next = portions_for(due)
  can_claim = not next.is_empty() and not standing.awaits_repayment
  latest = standing.latest
    else return if was_claimed and can_claim { :claimed } else { :left_alone }
  match latest.status {
    :submitted if not next.is_empty() and next == latest.portions => :left_alone
    :submitted => if can_claim { :replaced } else { :withdrawn }
    :paid if latest.portions.all(portion => is_covered(portion, due)) => :left_alone
    :paid => :repayment_due
    :withdrawn if latest.withdrawn_by_approval and can_claim => :claimed
    :rejected | :withdrawn | :repayment_due | :repaid => :left_alone
  }
}

fn is_covered(portion: Portion, due: [Due]) -> Bool {
  due.any(
    share => share.agreement_line_id == portion.agreement_line_id
      and portion.minutes <= share.minutes
  )
}
