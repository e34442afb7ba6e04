# Reviews

## 2027-01-09, at 434d98d

I found two small bugs, and none in the washing, the money or the rules for removing a row.

I drove the built page in Chromium, with its mouse, keys and emulated touch:

- 24 games, on pans 1, 949, 9999 and drawn ones, with tips and removals. The hints, the tips'
  counts, the pay, the rival's score, the report and the totals matched a model of my own.
- Removing a row with Escape, a held Enter, double clicks and taps, Back, a second tab and a frozen
  one, and in logbooks of up to 9,999 rows on a desktop and 2,000 on a phone.
- Odd words and addresses, a clock moved on by days, storage that was full, blocked or cut short,
  a tab still running the build before "Remove", and a rollback to that build.

I didn't try another browser, a screen reader, the sound, or killing the browser.

### Bugs

1. **A fresh visit to the address with no number can open an earlier day's pan.**
   - Input: on 9 January, open `/` and swirl "noon" on pan 9. On the 10th, in the same tab, press
     "Today's pan" and finish pan 10. On the 12th, go to another page in that tab, and then open `/`
     afresh, as a bookmark would.
   - Right answer: pan 12. README.md says "An address with no number opens today's pan". It makes
     exceptions for a game that's still open, for Back and for a reload, and this is none of them.
   - What it did: it opened pan 9, with nothing to say that it isn't today's. It also does so if the
     tab was never at `/`: open `?pan=9` on the 9th, swirl once, leave, and open `/` on the 10th.
     The same steps with `?pan=500` give today's pan. Nothing is lost, and "Today's pan" works.
2. **On a narrow phone, "Earned" runs into "Won" once it reaches $10,000.** This is only cosmetic.
   - Input: a logbook of 50 wins at $206.70, which I put in storage, on a screen 320 pixels wide.
   - Right answer: "$10335.00" and "50 of 50", set apart. The layout tests cover that width.
   - What it did: it left 3 pixels between them, so that they read as "$10335.0050 of 50". At 360
     pixels they're apart.

### For the owner to decide

- **A removed pan can never be logged again.** Remove pan 9, start over and finish it: there's no
  row. That's deliberate, but a pan spent on throwaway words, as in the ticket, is spent for good.
- **A rollback undoes that rule.** Remove pan 9, swirl once in the earlier build, return to this one
  and replay pan 9: it's logged again. README.md says that a tab left open on the earlier build does
  this, but mine didn't. It saved nothing, and said "Your changes couldn't be saved on this device."
- **Two tabs that save at once can lose a removal,** as they can a swirl. With "Remove it" pressed
  for pans 9 and 8 together, both tabs went on listing pan 9, with no warning. I saw that with the
  presses up to 10 ms apart, and not at 30 ms, so one player is unlikely to meet it.
- **With storage full, a removed row is back after a reload,** and new games are gone. The page does
  warn that it couldn't save.
- **A slow double tap can remove a row.** On a phone 375 pixels wide, "Remove it" can appear right
  where "Remove" was. A second tap 350 ms later was ignored, and one 450 ms later removed the row.
- **The word lists lack some ordinary words,** such as "intentionally", "criterion", "compiler",
  "unreadable" and the game's own "assayer".
