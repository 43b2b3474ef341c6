// What an amendment does to the locked sheets, which are named by their places before it.
import ./problem { Conflict }

pub data Reopening { index: Size, cause: Conflict }

// A locked sheet that's in neither list is untouched.
pub data Amendment { in_place: List<Size>, reopened: List<Reopening> }

pub fn Amendment.reopens(self, index: Size) -> Bool { @reopened.any(it => it.index == index) }
