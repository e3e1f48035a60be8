import ./helpers { new_season }

// What a sitting knows of season.txt once it has read a new season there.
pub fn as_if_loaded() -> SaveFile {
  SaveFile { path: "season.txt", own: [copy new_season.bytes] }
}
