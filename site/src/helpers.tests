// Small trees for the tests.
import ./member { Id, Member }
import ./tree { Members }

pub const ann = 1
pub const bo = 2
pub const cy = 3
pub const di = 4
pub const ed = 5
pub const flo = 6

pub fn volunteer(name: Str, caller: Id?, offered: Size) -> Member {
  Member { name, languages: ["English"], offered, caller }
}

// Ann calls Bo and Cy, Cy calls Di and Ed, and Ed calls Flo. Bo has two calls to spare, and Di one.
pub fn six() -> Members {
  var members = Members()
  members[ann] = volunteer("Ann", none, 2)
  members[bo] = volunteer("Bo", ann, 2)
  members[cy] = volunteer("Cy", ann, 2)
  members[di] = volunteer("Di", cy, 1)
  members[ed] = volunteer("Ed", cy, 1)
  members[flo] = volunteer("Flo", ed, 0)
  members
}
