// How many of a function's styles are shown, as --styles gives it.
pub data Limit { count: Size } where count >= 1

pub Limit is Shown {
  fn text(self) -> Text { "{@count}" }
}

pub Limit is FromText {
  misfit = "has to be a whole number, 1 or more"

  // A number that's too large for a Size is still valid. No list is that long, so it folds nothing.
  fn read(text: Str) -> Limit? {
    count = try text.trim_prefix("+").bytes.parse_size_clamped()
    if count == 0 { none } else { Limit { count } }
  }
}
