// Two shapes laid over each other, exactly as they're compared.
import ../rules/likeness { Stamp, overlap, stamp_side }

pub view Overlay(offer: Stamp, member: Stamp) {
  live turned = member.mirrored()
  live facing = if overlap(offer, @turned) > overlap(offer, member) { @turned } else { member }

  <svg class="silhouette overlay" viewBox="0 0 {stamp_side} {stamp_side}" aria-hidden="true">
    <path class="member" d={stamp_path(@facing)}/>
    <path class="offer" d={stamp_path(offer)}/>
  </svg>
}

// One rectangle for each run of ink in a row.
fn stamp_path(stamp: Stamp) -> Text {
  var path = ""
  for row in 0..stamp_side {
    var run = 0
    for column in 0..=stamp_side {
      if column < stamp_side and stamp.is_ink(column, row) {
        run += 1
      } else if run > 0 {
        path.add("M{column - run} {row}h{run}v1h-{run}Z")
        run = 0
      }
    }
  }

  path
}
