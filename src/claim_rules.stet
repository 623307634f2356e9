// What may be claimed, and what may become of a claim line.
import json { Json }
import sql { Row }

// A live line is one that the provider is asking to be paid for, or has been paid for.
pub table Status | is_live: Bool {
  submitted      | true
  paid           | true
  rejected       | false
  withdrawn      | false
}

pub Status is Json
pub Status is Row

// Returns how many of a share's minutes can be claimed against an agreement line.
pub fn claimable(share: Size, funded: Size, already_claimed: Size) -> Size {
  require already_claimed <= funded

  claim result <= share and already_claimed + result <= funded
  claim result == share or already_claimed + result == funded

  min(share, funded - already_claimed)
}

expect claimable(80, 600, 0) == 80
expect claimable(80, 600, 570) == 30
expect claimable(80, 600, 600) == 0
