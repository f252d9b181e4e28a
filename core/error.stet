// Why a volume refused a call. A device's own failures are passed on as DeviceErrors.
pub type VolumeError =
  | too_small
  | not_formatted
  | damaged(Text)
  | needs_mount
  | file_id_too_large
  | file_exists
  | no_such_file
  | out_of_range
  | no_space
  | changed
  | same_file
  | misaligned
  | superseded
  // These name ranges by their places in a list, counted from 0.
  | out_of_range_at(Size)
  | misaligned_at(Size)
  | overlap(Size, Size)

pub VolumeError is Shown {
  fn text(self) -> Text {
    match self {
      :too_small => "the device is too small for this journal_blocks and max_files"
      :not_formatted => "the device doesn't hold a volume"
      :damaged(part) => "the volume is damaged, in {part}"
      :needs_mount => "the device failed during a change, so the volume has to be mounted again"
      :file_id_too_large => "a file's id has to be less than the volume's max_files"
      :file_exists => "the file already exists"
      :no_such_file => "there's no such file"
      :out_of_range => "the range goes past the end of the file, or past the largest size"
      :no_space => "the volume has too few free blocks"
      :changed => "the file has changed since its stamp was taken"
      :same_file => "an exchange needs two different files"
      :misaligned =>
        "the ranges start at different places in a block, so their blocks can't be traded"
      :superseded => "the device has been mounted or formatted again since this Volume was opened"
      :out_of_range_at(place) => "range {place} goes past the end of a file"
      :misaligned_at(place) =>
        "range {place} starts at different places in a block, so its blocks can't be traded"
      :overlap(lower, higher) => "ranges {lower} and {higher} share a byte"
    }
  }
}
