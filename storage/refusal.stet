// Why a volume won't do what it was asked. A case that holds a text holds the path at fault.
pub type Refusal = disk_full | catalog_full

pub Refusal is Shown {
  fn text(self) -> Text {
    match self {
      :disk_full => "the volume has no room for more contents (its capacity is used up)"
      :catalog_full => "the volume has no room for more names (its catalog_capacity is used up)"
    }
  }
}
