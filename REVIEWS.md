# Reviews

Nothing in the two reviews of 2027-01-08 is still open. The owner has answered their questions, and README.md has the rules. The first one's bug 1 is now the rule for trying again, the second one's bug 4 is a known limit, and the rest are fixed.

## 2027-01-08, at 4d5d263

A cell is (column, row), and seconds are counted from when the page opens. "The wall" and "the rings" are README.md's.

**What I tried.** Through the rules: 160 games of 500 seconds, with digs, posts, bags and tries at random, and 154 second or third jams played twice with bags ordered at random beforehand. None panicked, no digger stuck, no try changed which cells have posts or bags, and each replay matched its first go and added up. I also had the digger tip ice beside ringed houses, which flooded none. In the page: odd and huge addresses, Back with a run half chosen, R under the help and while the GPU is lost, random clicks, and seven sizes of window. The GPU was a software one.

### Bugs, worst first

All three were seen in the page, and none is grave.

**1. Trying again takes down a laid wall on dry ground.**
- Input: in `#11`, do nothing until 70 seconds, then order the wall. At 80 seconds all 22 bags are laid. Press R.
- Right: all 22 are still laid. The ticket says "Laid bags are still laid", and README.md says "On dry ground they stay laid". Its exception is for water that got to a waiting bag's cell. Here none did, and with all 22 kept laid, the ice and water at 90 seconds are the same, barrel for barrel.
- Seen: 13 or 14 of the bags are outlines again, and have to be laid anew. It happens if the wall is ordered at any time from 69.4 to 71.8 seconds (tried every fifth of a second), and at 71.8 all 22 go.

**2. The toolbar hides the advice on a small phone.**
- Input: open `#11` on a touch screen of 320 by 568, and wait 30 seconds.
- Right: all of "The water is high behind the jam, and has reached Alderby. Plant posts, then cut it." can be read. It's the line that says what to do, and the ticket asks for a toolbar that fits a phone.
- Seen: only "The water is high behind the jam, and" is clear, and the rest is under the toolbar. At 568 by 320 the toolbar covers the ends of two lines. It can be read at 360 by 640.

**3. An early R changes the spring, though no post or bag was changed.**
- Input: in `#11`, pause at 6.25 seconds, just before the first jam. Order the wall, then (14, 14) to (21, 14), and unpause. Press R 1.5 seconds later, unpause, and do nothing. Once the second jam has begun, press R and read the count.
- Right: "Ice that came" is 160,299 and "Water that came" is 3,197,470, as they are with no first R, or with it after 10 seconds. The ticket's third "must hold" asks for the same spring, and README.md puts that before keeping bags laid.
- Seen: 168,020 and 3,335,356, so the second jam begins about five seconds later. The same number of houses had flooded.

### For the owner to decide

- **Should one wet cell send every waiting bag back?** In `#11`, order the wall and the rings at 6 seconds, and press R at 26. Only (22, 14) got wet while it waited, but 32 of the 34 laid bags are ordered again. That keeps the spring the same, as README.md intends, but "How to play" says that bags "stay as you have them now". It also happens if a post was planted and pulled in between. Bugs 1 and 3 come of the same two rules, so one answer may settle all three.
- **Should ice that locks on a post in the bend count as a jam to try again?** In `#11`, plant a post at (44, 33) as the page opens. Ice locks there at 2 seconds, and 11 of Alderby's houses have flooded by 70, but the button is still disabled.
- **Should a post below Netherby delay the surge warning?** README.md counts any post east of the keystone as below the bend. In `#11`, with one at (81, 27), the surge is named 6.5 seconds after the jam bursts, where it's half a second with none. All nine of Netherby's houses flood either way.

## 2027-01-08, at c925b5a

This review looked where the one above didn't, and gives cells and seconds in the same way. The code hasn't changed in between, so that one's bugs still stand.

**What I tried.** Through the rules: 150 springs with rows of posts at random, comparing the advice with the water at every step; doing what the advice says against ignoring it; and four games of twelve springs on end. None panicked. In the page: the count, the report, the help and the pointer's label on phones and a laptop, two fingers, a canceled touch, turning the phone with a run half chosen, a hidden tab, and pulling and replanting a post before R. In four games there, read twice a second, the count always added up, and the advice was never calm while a sign was red. The GPU was a software one.

### Bugs, worst first

All four were seen in the page. None loses a barrel.

**1. Doing what the advice says floods all of Netherby.**
- Input: in `#11`, plant posts at (62, 19) and (62, 23) as the page opens, and let the jam burst. The posts catch its surge. At 49 seconds the advice says "Your posts are holding the water back, and it has reached Netherby. Pull them up." Pull both at 50.
- Right: advice that doesn't let the surge go. SPEC.md has the player release each jam "without sending a surge onto the next village", and the advice's other lines about posts say to pull one at a time.
- Seen: by 70 seconds all 9 of Netherby's houses have flooded. With the advice ignored, it's 2. Through the rules, pulling both flooded more of Netherby over the next 40 seconds in all 15 cases tried (`#1`, `#2` and `#11`, with posts in column 55, 58 or 62, and later jams dug promptly). In 11 of them, that was more than leaving the posts in all spring. Pulling them ten seconds apart still flooded at least five houses in each.

**2. On a phone that's on its side, the count can't be closed.**
- Input: open `#11` on a touch screen of 800 by 280, which is about what a 360 by 800 phone leaves under its browser's bars. Tap "The count, in barrels".
- Right: another tap closes it, as in any other window.
- Seen: its heading, which is what closes it, is wholly above the top of the window, and dragging doesn't bring it down. The count covers Netherby and most of its sign for as long as the phone is that way up. At 844 by 290, one of the sizes that the tests use, a blank strip of 9 pixels is all that's left to tap.

**3. The report covers the bags that the advice says to take up.**
- Input: in `#11`, order the wall and the rings as the page opens, and do nothing more. Look at 201 seconds, in a window of 390 by 664. The advice says "Your bags have trapped water in Alderby. Take one up once the river is down." The water is at (22, 13). Click its southern bag, at (22, 14).
- Right: the bag is chosen, and Alderby's sign can be read. README.md says "Both signs stay in sight wherever the view goes."
- Seen: the report takes the click, and it can't be closed. It covers that house, Alderby's sign and 26 of the 34 bags until the next spring begins, at 222 seconds. At 1280 by 800 it covers 12 bags, but not the sign.

**4. The pointer's label runs off the window near Netherby.**
- Input: in `#11` at 1280 by 800, plant posts at (81, 25) and (81, 29) at 1 second. Pause at 76, take the digger, and point at (80, 29).
- Right: "Locked in 2 arches" can be read, since the number says which cell to dig.
- Seen: 52 of the label's 127 pixels are past the window's edge. At (77, 27), over half of "Packed, but holding nothing" is.

### For the owner to decide

- **Should the report say "Netherby took the surge" when it was the posts?** In `#11`, plant posts at (76, 24) and (76, 28), and dig (45, 33) at 8.7 seconds, (43, 33) at 72.2 and (41, 33) at 133.7. The advice blames the posts from 34 seconds to 189 and never names a surge, but that's the report's headline.
- **Should a flood in Netherby hide a new jam?** In that same game, the advice says nothing of the second and third jams in the bend, since its line about the posts comes first.
- **Should posts just below the bend be named when they flood Netherby?** README.md says that the advice names "the jam or the posts that hold the water there". In `#193`, plant posts at (55, 20) and (55, 24), and dig (41, 34) at 16.7 seconds and (43, 34) at 77.7. Water is at a door in Netherby from 91 seconds to 114, while the posts hold a jam, and no line about Netherby mentions them. The advice also goes back and forth between the two villages, four times in nine seconds. With the same posts in `#11`, it does name them.
