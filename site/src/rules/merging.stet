// Joins what a form was given with what has been saved since it opened.

// What a form saves for one of its inputs. One that's as it was first shown mustn't undo a change
// that another tab has made since.
pub fn merged<T: Equal + Copy>(shown: T, typed: T, current: T) -> T {
  if typed == shown { current } else { typed }
}
