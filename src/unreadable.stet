// Why some bytes couldn't be read as an ensemble.

pub type Unreadable =
  | not_an_ensemble
  | unknown_version(u8)
  | wrong_checksum
  | too_many_values
  | malformed

Unreadable is Shown {
  fn text(self) -> Text {
    match self {
      :not_an_ensemble => "this isn't a smog ensemble"
      :unknown_version(version) =>
        "the ensemble is in format {version}, which this package can't read"
      :wrong_checksum => "the ensemble is damaged or incomplete, since its checksum is wrong"
      :too_many_values => "the ensemble has more values or hours than max_values allows"
      :malformed => "the ensemble's checksum is right, but no encoder could have written it"
    }
  }
}
