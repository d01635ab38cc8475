# Reviews

## 2027-01-08, at 4d5d263

A cell is (column, row), and seconds are counted from when the page opens. "The wall" and "the rings" are README.md's.

**What I tried.** Through the rules: 160 games of 500 seconds, with digs, posts, bags and tries at random, and 154 second or third jams played twice with bags ordered at random beforehand. None panicked, no digger stuck, no try changed which cells have posts or bags, and each replay matched its first go and added up. I also had the digger tip ice beside ringed houses, which flooded none. In the page: odd and huge addresses, Back with a run half chosen, R under the help and while the GPU is lost, random clicks, and seven sizes of window. The GPU was a software one.

### Bugs, worst first

All three were seen in the page, and none is grave.

**1. Trying again takes down a laid wall on dry ground.**
- Input: in `#11`, do nothing until 70 seconds, then order the wall. At 80 seconds all 22 bags are laid. Press R.
- Right: all 22 are still laid. The ticket says "Laid bags are still laid", and README.md says "On dry ground they stay laid". Its exception is for water that got to a waiting bag's cell. Here none did, and with all 22 kept laid, the ice and water at 90 seconds are the same, barrel for barrel.
- Seen: 13 or 14 of the bags are outlines again, and have to be laid anew. It happens if the wall is ordered at any time from 69.4 to 71.8 seconds (tried every fifth of a second), and at 71.8 all 22 go.

**2. The toolbar hides the advice on a small phone.**
- Input: open `#11` on a touch screen of 320 by 568, and wait 30 seconds.
- Right: all of "The water is high behind the jam, and has reached Alderby. Plant posts, then cut it." can be read. It's the line that says what to do, and the ticket asks for a toolbar that fits a phone.
- Seen: only "The water is high behind the jam, and" is clear, and the rest is under the toolbar. At 568 by 320 the toolbar covers the ends of two lines. It can be read at 360 by 640.

**3. An early R changes the spring, though no post or bag was changed.**
- Input: in `#11`, pause at 6.25 seconds, just before the first jam. Order the wall, then (14, 14) to (21, 14), and unpause. Press R 1.5 seconds later, unpause, and do nothing. Once the second jam has begun, press R and read the count.
- Right: "Ice that came" is 160,299 and "Water that came" is 3,197,470, as they are with no first R, or with it after 10 seconds. The ticket's third "must hold" asks for the same spring, and README.md puts that before keeping bags laid.
- Seen: 168,020 and 3,335,356, so the second jam begins about five seconds later. The same number of houses had flooded.

### For the owner to decide

- **Should one wet cell send every waiting bag back?** In `#11`, order the wall and the rings at 6 seconds, and press R at 26. Only (22, 14) got wet while it waited, but 32 of the 34 laid bags are ordered again. That keeps the spring the same, as README.md intends, but "How to play" says that bags "stay as you have them now". It also happens if a post was planted and pulled in between. Bugs 1 and 3 come of the same two rules, so one answer may settle all three.
- **Should ice that locks on a post in the bend count as a jam to try again?** In `#11`, plant a post at (44, 33) as the page opens. Ice locks there at 2 seconds, and 11 of Alderby's houses have flooded by 70, but the button is still disabled.
- **Should a post below Netherby delay the surge warning?** README.md counts any post east of the keystone as below the bend. In `#11`, with one at (81, 27), the surge is named 6.5 seconds after the jam bursts, where it's half a second with none. All nine of Netherby's houses flood either way.
