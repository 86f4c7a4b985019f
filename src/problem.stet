// The ways in which an analysis can fail.

import system { FsError }

import ./rain_map { Expected }

pub type Problem =
  | unreadable_folder(reason: FsError)
  | unreadable_map(file: Text, reason: FsError)
  | bad_map(file: Text, line: Int, expected: Expected)
  | canceled
  // The caller's path came to lead to another folder during the call.
  | folder_replaced
  // A map was renamed, removed, replaced or rewritten during the call.
  | maps_changed

Problem is Shown {
  fn text(self) -> Text {
    match self {
      :unreadable_folder(reason) => "can't list the folder of maps: {reason}"
      :unreadable_map(file, reason) => "can't read {file}: {reason}"
      :bad_map(file, line, expected) => "{file}, line {line}: expected {expected.description}"
      :canceled => "the analysis was canceled"
      :folder_replaced => "the folder of maps changed during the analysis: it was replaced"
      :maps_changed => "the folder's maps changed during the analysis"
    }
  }
}
