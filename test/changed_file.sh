#!/bin/sh
# Changes the save file while the built program, $PROGRAM, is playing.
set -eu
. "$(dirname "$0")/helpers/open_games.sh"
. "$(dirname "$0")/helpers/save_file.sh"

# Another game's nights and its count are left alone.
sit_down $first season.txt
sit_down $second season.txt
say $first 'f3 g4 g1' 'You rain on f3.'
say $first undo 'You take back night 3: g1.'
say $second stay "$changed" 'You rain on e4.'
say $second quit "$changed" 'The rain moves off.'
leave $second 2
holds season.txt ndutu 1 'i3 f3' 'i1 g4'
say $first undo 'You take back night 2: g4.'
holds season.txt ndutu 2 'i3 f3'
leave $first 0

# So is a text file. Once that's gone, the season is written afresh.
sit_down $first list.txt
echo shopping > list.txt
say $first f3 "$changed" 'You rain on f3.'
echo shopping | diff - list.txt
rm list.txt
say $first g4 'You rain on g4.'
holds list.txt ndutu 0 'i3 f3' 'i1 g4'

# A huge file is a change like any other, and nobody waits on a pipe.
truncate -s 1G list.txt
say $first undo "$changed" 'You take back night 2: g4.'
rm list.txt
mkfifo list.txt
say $first undo "$unsaved" 'You take back night 1: f3.'
[ -p list.txt ]
rm list.txt
say $first stay 'You rain on e4.'
holds list.txt ndutu 2 'i3 e4'
leave $first 0
