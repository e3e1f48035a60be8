#!/bin/sh
# Leaves the built program, $PROGRAM, with and without unsaved nights.
set -eu
. "$(dirname "$0")/helpers/open_games.sh"
. "$(dirname "$0")/helpers/save_file.sh"

play_with_folder_away() {
  rm -rf dir
  mkdir dir
  sit_down $first dir/season.txt
  mv dir away
  say $first 'f3 g4' "$unsaved" 'You rain on f3.'
}

# Quitting tries once more.
play_with_folder_away
mv away dir
say $first quit 'The rain moves off.'
leave $first 0
holds dir/season.txt ndutu 0 'i3 f3' 'i1 g4'

# So does the end of input, and the farewell says if that fails too.
play_with_folder_away
leave $first 2
begins "$unsaved" 'The rain moves off.'
holds away/season.txt ndutu 0

# With nothing unsaved, it doesn't matter what the file holds.
sit_down $first season.txt
sit_down $second season.txt
say $first f3 'You rain on f3.'
say $second quit 'The rain moves off.'
leave $second 0
holds season.txt ndutu 0 'i3 f3'
rm season.txt
leave $first 0
begins 'The rain moves off.'
[ ! -e season.txt ]
