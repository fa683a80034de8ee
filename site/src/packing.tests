// Each place is two meters wide, and starts this far along one line. It gives the places chosen.
fn packed(starts: [List<Int>]) -> List<F64?> {
  wanted = starts.map(lefts => lefts.map(left => Tag {
    bar: 0,
    share: 0.5,
    box: Area { left: F64(left), right: F64(left + 2), bottom: 0.0, top: 1.0 },
  }))

  pack(wanted).map(found => found.map(tag => tag.box.left))
}

// A later tag gives way, and an earlier one only moves if that makes room.
expect packed([[0, 5], [1, 3]]) == [some(0.0), some(3.0)]
expect packed([[0, 5], [1]]) == [some(5.0), some(1.0)]
expect packed([[0, 3], [3, 6], [1]]) == [some(3.0), some(6.0), some(1.0)]

// One that has no room goes without, and takes none from the next.
expect packed([[0], [1], [2]]) == [some(0.0), none, some(2.0)]
expect packed([[0], []]) == [some(0.0), none]
