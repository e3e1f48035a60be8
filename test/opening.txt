Night 1 of 15     Living 1,000,000   Arrived 0   Lost 0
   |       |       |       |       |       |       |       |       |       |
 7 |~~~~~~~|~~~~~~~|~~~~~~~|~~~~~~~|~~~~~~~|~~~~~~~|~~~~~~~|~~~~~~~|~~~~~~~|
   |       |       |       |       |       |       |       |       |       |
 6 |_______|_______|_______|_______|_______|_______|_______|_______|_______|
   |   ?   |       | <DRY> |       |   ?   |       |       |       |       |
 5 |_______|_______|_______|_______|_______|_______|_______|"""""""|_______|
   |       |       |       |       |(RAIN) |       |       |       |       |
 4 |_______|"""""""|_______|_______|_______|_______|_______|_______|_______|
   |   ?   |       |   ?   |       |   ?   |       |       |       |       |
 3 |"""""""|_______|_______|"""""""|_______|"""""""|_______|"""""""|__130__|
   |       |       |       |       |       |       |       |       |       |
 2 |__160__|"""""""|_______|_______|__200__|_______|"""""""|_______|"""""""|
   |       |       |       |       |       |       |       |       |       |
 1 |_______|__120__|"""""""|__150__|"""""""|_______|__140__|"""""""|__100__|
       a       b       c       d       e       f       g       h       i
