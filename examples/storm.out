tick  true  county ±8  shares  state ±20  shares  pending  event
0     50    42..58     4/4     30..70     10/10   0/0      start
0     48    42..58     4/4     30..70     10/10   0/0      2 arrivals at south; south accepts 2
2     48    40..56     4/4     30..70     10/10   0/0      county updates
3     48    40..56     4/4     30..70     10/10   0/0      north is cut off from every reader
3     44    40..56     4/4     30..70     10/10   12/0     16 arrivals at north; north accepts 4
3     44    40..56     4/4     30..70     10/10   13/0     1 departure at north
  pending at north: 12 arrivals, 1 departure
3     44    40..56     4/4     30..70     10/10   13/0     county shifts 3 from south to north
4     44    40..56     4/4     30..70     10/10   13/0     south crashes
4     44    40..56     4/4     30..70     10/10   13/0     north is reconnected to every reader
6     44    36..52     4/4     30..70     10/10   13/0     county updates
7     40    36..52     4/4     30..70     10/10   9/0      north accepts 4
7     40    36..52     4/4     30..70     10/10   9/0      south restarts
7     40    36..52     4/4     30..70     10/10   9/0      all outages end
8     40    32..48     4/4     22..62     10/10   9/0      county updates; state updates
9     36    32..48     4/1     22..62     10/10   5/0      north accepts 4; south gives up 3 to county
10    36    28..44     4/1     22..62     10/10   5/0      county updates
11    33    28..44     7/1     16..56     10/10   0/0      north gains 3 from county; north accepts 5; state updates
12    33    25..41     7/1     13..53     10/10   0/0      county updates; state updates
13    33    25..41     7/1     13..53     10/10   0/0      end
  nothing is pending
messages: 43 sent, 0 repeated, 1 lost
changes: 19 recorded, 19 accepted, 0 pending
