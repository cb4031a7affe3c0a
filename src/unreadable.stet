// Why some bytes couldn't be read as an ensemble.

pub type Unreadable = malformed

Unreadable is Shown {
  fn text(self) -> Text {
    match self {
      :malformed =>
        "the ensemble's checksum is right, but no encoder could have written its contents"
    }
  }
}
