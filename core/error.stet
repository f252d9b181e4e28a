// Why a volume refused a call. A device's own failures are passed on as DeviceErrors.
pub type VolumeError = too_small | not_formatted | damaged(Text)

pub VolumeError is Shown {
  fn text(self) -> Text {
    match self {
      :too_small => "the device is too small for this journal_blocks and max_files"
      :not_formatted => "the device doesn't hold a volume"
      :damaged(part) => "the volume is damaged, in {part}"
    }
  }
}
