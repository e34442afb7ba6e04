# Reviews

## 2027-01-09, at 434d98d

I found two small bugs, and none in the washing, the money or the rules for removing a row.

I drove the built page in Chromium, with its mouse, keys and emulated touch:

- 24 games, on pans 1, 949, 9999 and drawn ones, with tips and removals. The hints, the tips'
  counts, the pay, the rival's score, the report and the totals matched a model of my own.
- Removing a row with Escape, a held Enter, double clicks and taps, Back, a second tab and a frozen
  one, and in logbooks of up to 9,999 rows on a desktop and 2,000 on a phone.
- Odd words and addresses, a clock moved on by days, storage that was full, blocked or cut short,
  a tab still running the build before "Remove", and a rollback to that build.

I didn't try another browser, a screen reader, the sound, or killing the browser.

### Bugs

1. **A fresh visit to the address with no number can open an earlier day's pan.**
   - Input: on 9 January, open `/` and swirl "noon" on pan 9. On the 10th, in the same tab, press
     "Today's pan" and finish pan 10. On the 12th, go to another page in that tab, and then open `/`
     afresh, as a bookmark would.
   - Right answer: pan 12. README.md says "An address with no number opens today's pan". It makes
     exceptions for a game that's still open, for Back and for a reload, and this is none of them.
   - What it did: it opened pan 9, with nothing to say that it isn't today's. It also does so if the
     tab was never at `/`: open `?pan=9` on the 9th, swirl once, leave, and open `/` on the 10th.
     The same steps with `?pan=500` give today's pan. Nothing is lost, and "Today's pan" works.
2. **On a narrow phone, "Earned" runs into "Won" once it reaches $10,000.** This is only cosmetic.
   - Input: a logbook of 50 wins at $206.70, which I put in storage, on a screen 320 pixels wide.
   - Right answer: "$10335.00" and "50 of 50", set apart. The layout tests cover that width.
   - What it did: it left 3 pixels between them, so that they read as "$10335.0050 of 50". At 360
     pixels they're apart.

### For the owner to decide

- **A removed pan can never be logged again.** Remove pan 9, start over and finish it: there's no
  row. That's deliberate, but a pan spent on throwaway words, as in the ticket, is spent for good.
- **A rollback undoes that rule.** Remove pan 9, swirl once in the earlier build, return to this one
  and replay pan 9: it's logged again. README.md says that a tab left open on the earlier build does
  this, but mine didn't. It saved nothing, and said "Your changes couldn't be saved on this device."
- **Two tabs that save at once can lose a removal,** as they can a swirl. With "Remove it" pressed
  for pans 9 and 8 together, both tabs went on listing pan 9, with no warning. I saw that with the
  presses up to 10 ms apart, and not at 30 ms, so one player is unlikely to meet it.
- **With storage full, a removed row is back after a reload,** and new games are gone. The page does
  warn that it couldn't save.
- **A slow double tap can remove a row.** On a phone 375 pixels wide, "Remove it" can appear right
  where "Remove" was. A second tap 350 ms later was ignored, and one 450 ms later removed the row.
- **The word lists lack some ordinary words,** such as "intentionally", "criterion", "compiler",
  "unreadable" and the game's own "assayer".

## 2027-01-09, at a62ad21

A second review, of what the one above left out. I found three small bugs. None loses anything, or
gives a wrong score.

I drove the built page in Chromium, with its mouse, keys and emulated touch:

- The canvas, with its motion on, in 33 games with hurried swirls, replays, changes of rival and
  retries. In 184 pictures, the words, their colors and the rim matched a model of my own, no words
  overlapped, and a click on a stone gave that stone's hint.
- The sound, measured where it leaves the page: a swirl, lost gold, a win and the sound turned off.
- The focus, the tree that a screen reader is given, composed input, dark and high-contrast modes,
  five locales and time zones, the keys on eight phone screens, and a processor six times slower.
- Double taps on "Buy for $20", a word in the list and the fifth "Swirl". None did anything more.
- Killing the browser, resetting its graphics, and a tab still on the build before the assayer.

Outside the page, I checked every hint and every rival's swirl on all 9,999 pans against a plain
version of the rule. I didn't try another browser, a real phone or screen reader, or listening.

### Bugs

1. **The pan goes blank when the browser resets its graphics.** A browser does that after a crash of
   its graphics process or driver.
   - Input: finish pan 8 with introduces, milkshake, warping, noon, noon. Then end Chromium's
     graphics process, which I did with the DevTools command `Browser.crashGpuProcess`.
   - Right answer: the pan and its words are back once the browser has restored the canvas. SPEC.md
     asks for a page that draws on one, and the game is played by looking at it.
   - What it did: the pan, its words and the river were gone, with no message. They were still gone
     30 seconds later, and after a click on the canvas and a visit to the logbook. An unfinished
     pan goes too. Typing a letter or opening another pan brings the pan back, but not the river.
2. **"Watch Pete pan" and "Stop watching" drop the keyboard's focus.**
   - Input: finish pan 8, Tab to "Watch Pete pan", and press Enter. Press Enter again to stop.
   - Right answer: the focus is on "Stop watching", which has taken that button's place, so the
     second Enter stops the replay. The page keeps the focus after a weighing, a retry and a hint.
   - What it did: nothing had the focus, and the replay went on. It took 12 presses of Tab to reach
     "Stop watching", in a replay that lasts 14 seconds. Pressing that dropped the focus again.
3. **The pan stays at its old sharpness when the screen's pixel density changes.** This is only
   cosmetic.
   - Input: open pan 8 in a window of 1280 by 800, and go from a density of 1 to 2 at the same size,
     as moving the window to a sharper monitor does. I emulated that.
   - Right answer: the pan is drawn 1656 pixels wide, as it is once a letter has been typed.
   - What it did: it stayed 828 pixels wide, and was stretched to fit.

### For the owner to decide

- **A result copied from practice looks like a first try.** Finish pan 8 with any words, start over,
  and swirl five free tips. The copied text says "81.0% pure, $243.00", with no word of tips or
  practice. A friend who's sent it can't tell it from an unaided game.
- **Typing with two thumbs can drop letters on a phone.** I tapped out "milkshake" on the page's
  keys, with "s" touched 15 ms before "k" was let go, and got "milhake". The phone's own keyboard is
  turned off. Fast taps that didn't overlap all counted.
- **In high-contrast mode, the keys lose their chart.** With forced colors, no key is fuller, red or
  marked as used, though the line below still says so. The dots, the forecast and the pan are right.
- **A rival swirls a word from the crude list on 132 pans,** as README.md allows. Pete plays "prick"
  on pan 797, and Sal "raunchy" on 61, "panties" on 96 and "bondage" on 358. Sal's three are daily
  pans in 2027. Also, "queer" isn't on that list, and is the hint for "queen" on pan 1248.
- **A killed browser loses its latest saves without a word,** as README.md says. Killed 1 second
  after a game, it had lost all five swirls and the row. Killed after 7 seconds, it had kept them.
- **README.md's warning about a tab from before the assayer didn't come true.** Mine dropped no tips.
  It said "Your changes couldn't be saved on this device.", and its own swirl was gone after a
  reload. The review above found the same of a tab from before "Remove".
