pub const new_season = "The Other Thunder 1\nplain ndutu\ntaken back 0\n"

// What a sitting knows of season.txt once it has read a new season there.
pub fn as_if_loaded() -> SaveFile {
  SaveFile { path: "season.txt", own: [copy new_season.bytes] }
}
