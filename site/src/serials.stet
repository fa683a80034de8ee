// The picture knows each joint by a serial number, which lasts when an older pair goes or comes
// back. If it went by the letters, a pair that had stood all along would then swing in as new.
import ./frame { Move, anchor_count }

pub type Serials { crane: List<Move>, pub readonly of_joint: List<Int> }

pub fn Serials.new(crane: [Move]) -> Serials {
  Serials { crane, of_joint: List.filled_by(anchor_count + crane.size, joint => joint) }
}

// Pairs are taken to have come or gone at the first place where the two cranes differ.
pub fn Serials.follow(edit self, crane: [Move]) {
  var pair: Size = 0
  while pair < min(crane.size, @crane.size) and crane[pair] == @crane[pair] { pair += 1 }
  for _ in crane.size..@crane.size { @of_joint.remove(anchor_count + pair) }
  for added in 0..crane.size - @crane.size {
    @of_joint.insert(anchor_count + pair + added, (@of_joint.max() else 0) + 1)
  }

  @crane = crane
}
