// Each module that links libshade.a has its own copy of the library, and each copy seeds its hashes
// differently. So one copy can't find the keys in another's Map, once that's large enough to be
// hashed, and would carry on with wrong answers.

// A Set of up to 8 keys isn't hashed. This is well clear of that.
const key_count = 32

// A lookup with the wrong seed could be lucky, though none was in 20,000 tries.
const keys_tried = 2

// The copy of the library that made this value.
pub type LibraryCopy { keys: Set<Int> }

pub fn LibraryCopy.new() -> LibraryCopy {
  LibraryCopy { keys: Set.of(List.filled_by(key_count, key => key)) }
}

// Ends the process if another copy is running this call.
pub fn LibraryCopy.check(self) {
  for key in 0..keys_tried {
    if not @keys.has(key) {
      panic(
        "this Director was made by another module's copy of the library, so call it through shade.hpp while that module is loaded"
      )
    }
  }
}
