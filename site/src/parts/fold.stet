// A list that shows only its first few items, until the user asks for the rest.

pub data Fold { shown_at_first: Size, is_open: Bool = false }

// How many of a list's items to draw.
pub fn Fold.shown(self, count: Size) -> Size {
  if @is_open { count } else { min(count, @shown_at_first) }
}

// The button that opens a fold of `count` items, if it hides any. `noun` is the singular.
pub view ShowMore(edit fold: Fold, count: Size, noun: Str? = none, ...button) {
  hidden = count - @fold.shown(count)
  if hidden == 0 { return }

  <button on.click={@fold.is_open = true} ...>
    if noun is some(one) {
      "Show {hidden.with_noun("more {one}", "more {one}s")}"
    } else {
      "Show {hidden} more"
    }
  </button>
}
