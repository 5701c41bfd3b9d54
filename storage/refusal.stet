import bytes { Bytes }

// Why a volume won't do what it was asked. A case that holds a text holds the path at fault.
pub type Refusal =
  | bad_path(Text)
  | missing(Text)
  | exists(Text)
  | not_a_folder(Text)
  | not_a_file(Text)
  | link_loop(Text)
  | held(Text)
  | linked_outside(Text)
  | overlap(Text)
  | no_folders
  | disk_full
  | catalog_full
  | same_volume
  | cannot_cancel
  | no_receipt
  | swept

pub Refusal is Bytes  // A receipt can hold one.

pub Refusal is Shown {
  fn text(self) -> Text {
    match self {
      :bad_path(path) => "\"{path}\" isn't a path that can be used here"
      :missing(path) => "{path} doesn't exist"
      :exists(path) => "{path} already exists"
      :not_a_folder(path) => "{path} isn't a folder"
      :not_a_file(path) => "{path} isn't a file"
      :link_loop(path) => "{path} leads through too many symbolic links"
      :held(path) => "{path} is held by a move that hasn't finished"
      :linked_outside(path) => "{path} has a hard link outside the folder, which a move would split"
      :overlap(path) => "{path} is listed twice in the job, or is inside another of its paths"
      :no_folders => "a job needs at least one folder"
      :disk_full => "the volume has no room for more contents (its capacity is used up)"
      :catalog_full => "the volume has no room for more names (its catalog_capacity is used up)"
      :same_volume => "the two volumes are copies of one volume"
      :cannot_cancel => "a move can only be canceled on its source, before it's handed over"
      :no_receipt => "the volume has no receipt with that id"
      :swept => "the target swept its incomplete copy"
    }
  }
}
