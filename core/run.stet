// Lengths are in whatever unit the caller measures in, such as items, seconds or meters.
pub type Length = Int where it >= 0

// The items at the positions start..end, which all go by one label.
pub data Run<Label> {
  label: Label,
  start: Size,
  end: Size,
  length: Length,
  is_protected: Bool = false,
}

// Returns this run's part of the items that it was found in.
pub fn Run.items<Label, Item>(self, all: [Item]) -> [Item] {
  require @start <= @end <= all.size

  all[@start..@end]
}
