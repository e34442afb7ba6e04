# Panning for Words

A word game on a canvas. A prospector's pan holds 197 gray words and three golden ones. You get five
swirls. Each is a word that you type, and it washes away every word that shares three or more
different letters with it, gold included. Then your pan is weighed against a rival's.

It's written in Stet, whose pages are experimental. It has only been tried in Chromium.

    stet run --watch    # serves it at http://127.0.0.1:8080, and needs Node 22.15 or later
    stet test --scripts # the page tests need Chromium
    stet release        # writes the site to site/dist

## Playing

- **Type a word, and look before you swirl.** Gravel that would go turns blue, and gold that would
  go turns red. Nothing stops you from swirling it anyway.
- **The keys are a chart.** A fuller key is in more of the gravel, a dot is a nugget that has its
  letter, and a red key would cost you a nugget. Taps count in the order that the keys were touched,
  even if they overlap, so a key that's held keeps later ones waiting. A finger that moves more than
  15 pixels is swiping, and types nothing. "Swirl" isn't one of the keys, so a tap on it that
  overlaps another does nothing.
- **Click a gray word** for a swirl that removes it and spares the gold. "List the words" gives the
  same hints without a pointer.
- **Ask the assayer** when you're stuck. He sells the best word for your pan at $20, up to three
  times. After the weighing, his report sets the best word beside each of yours, and you can retry
  from any of them.
- **Pick a rival.** Pete knows words of up to five letters, Sal up to seven, and Ida of any length.
  You see their score from the start, and can watch their swirls once you've made yours.
- **There's a pan for each day,** and 9,999 in all. `?pan=8` opens the same one for everybody.
  Games and a logbook are kept in the browser, and you can remove any row of the logbook.

## The assayer

- **The best word** for a pan as it stands is the listed word, added ones included, that washes the
  most gray words, spares every nugget still there, and isn't crude. Ties go to the shorter, then to
  the first in the alphabet. There's none if no gold is left, or if no such word washes anything.
- **A tip** is the best word, passing over all three rivals' swirls on that pan. He first says only
  how many gray words it washes. His offer goes if the pan, its swirls or its tips change, and a
  frozen tab that missed such a change is sold nothing.
- A bought tip goes in the field, and isn't swirled. It stays on show during play, and is free from
  then on, whether it's picked or he gives it again. Otherwise, with three bought or no word to
  give, he says so and charges nothing.
- **The pay** is the pan's worth less $20 for each tip, used or not, and never below $0.00. It's the
  money on the scales, in the logbook and in the copied result, and it decides the verdict and the
  winning sound. A row and a copied result give the number of tips, if any, but never their words.
- Tips belong to their pan, and tabs share them. They and their fees outlast a reload and, until the
  pan is logged, "Start over". For a reload past midnight, a pan with a tip counts as partway
  through, even with no swirls.
- **Practice** begins when any swirl of a logged pan is erased. The old tips and fees go, and from
  then on a tip goes straight into the field, free, unlimited and not kept. The row never changes.
- **A copied result's** second line ends with " (practice)" if its nuggets, its number of gray words
  left or its number of tips differ from the pan's first weighing, even if that row was removed.
  Otherwise it tells the first try's result, and has no mark.
- **The report** on a weighed pan sets each swirl beside the best word for the pan just before it,
  which may be a rival's. It says "Nothing to gain" if there was none, or "Best" if the swirl lost
  no gold and washed at least as many. It closes if the pan or its swirls change.
- "Retry from here" asks first, as "Start over" does, and keeps only the swirls before its row.

## Removing a row from the logbook

- Each row has a "Remove" button, which asks first, as "Start over" does. The question goes if
  another tab removes that row, or the page is left. A frozen tab that agrees late removes no other.
- The row is then gone for good, in every tab, and "Earned" and "Won" add up just the rows that are
  left. The logbook stays open, sorted as it was, with the focus inside it.
- The pan keeps its swirls, tips and pay, and still opens by its number.
- **In every other rule, the pan still counts as logged.** Its player has seen the rival's swirls,
  and only a first weighing is logged, so it's never logged again. The question says so. Erasing it
  begins practice, and while it's finished it opens against the rival that its row had.
- Where a second try would say what the logbook keeps, it says that the pan was removed.

## What the brief left open

- Purity is the gold's share of the weight, where a nugget weighs as much as 20 gray words. By
  purity alone, one clean nugget would beat three, so the score is money: each nugget pays $1 for
  each percent. Money decides who wins, so one nugget at 100% loses to three at 50%.
- A rival needn't be beatable on every pan. Ida cleans pan 949, so a tie is the best there.
- A word that isn't listed is refused, and costs no swirl. A listed one always counts, even if it
  washes nothing or has been used before.
- A pan can be started over, but the logbook keeps only its first weighing.
- The logbook doesn't list unfinished pans. They're saved, and open again by their number.
- "Start over" asks first. If the pan or its swirls change meanwhile, by Back or in another tab, the
  question goes and nothing is erased.
- A pan that's finished and logged opens against its row's rival, and opening it leaves the choice
  of rival alone. Picking a rival there shows their score and swirls, and becomes the choice. An
  unfinished pan uses the choice. One that has just been weighed stays against the rival who was
  played, until it's opened again or another is picked in that tab.
- A fresh visit to an address with no number opens today's pan, whatever the tab has shown before.
  Past midnight, an open game stays until "Today's pan" is pressed, and Back returns to it. A reload
  keeps it only if it's partway through, and so does a visit or a Back that the browser treats as
  one. Each such visit in a tab's history keeps its own pan. In a browser without the Navigation
  API, those that are loaded again share the latest.
- No hint or suggestion is one of the crude words in site/src/crude.stet. They still count when
  they're typed in full. A rival may swirl one of the milder ones, since their swirls never change.
- Games are kept in the browser's simple storage, which has no lock. So two tabs that save at almost
  the same moment can lose a swirl or a tip, even on different pans. A browser that's killed can
  lose a minute of saves, and one whose storage is full keeps them only until a reload. A tab that
  has been open since before the assayer came, or before "Remove" did, saves nothing, and warns that
  it couldn't.
- Saved games that can't be read are set aside whole, and play goes on. A notice says so in every
  tab until it's dismissed, even after a reload. At the next save, the text is moved to the key
  "panning-for-words.unread", and any later ones to "panning-for-words.unread.2" and so on.
- If the browser resets its graphics, the pan and the river are painted again once it has restored
  them.
- If the browser has stopped the audio, the next swirl starts it again, unless the sound is off. If
  the browser refuses, or takes over three seconds, that swirl is silent, and still counts.
- The list has about 42,000 words in American spelling. It was written for this game and isn't
  complete, so it still lacks some real words, and its regular endings make a few odd ones. The
  rivals know only the 37,000 that it began with.

## The rules that it keeps

These are proved, by `stet prove`, of the functions that hold the rules. Where the proofs stop is
said after the list.

- A swirl washes a word away exactly when they share at least three different letters. What's left
  in a pan is just the words that no swirl washed, by the same rule for gold and for gravel.
- A pan that's dealt has three golden words and 197 gray ones. For each gray one there's a listed
  word that washes it away and spares all three, which is its hint.
- No hint or suggestion is on the list of crude words. That list has the six that the owner named,
  and the rest are a matter of judgment.
- Hints and rivals' swirls all come from the original list, and every word on it can be swirled.
- A swirl is accepted exactly when it's listed and fewer than five have been made. One that's
  refused changes nothing. A saved game comes back as its first five listed swirls, in their order.
- A forecast comes true: the swirl takes that many gray words, and just the nuggets that it names.
  The ledger has each swirl in order, with how much gravel and which nuggets the pan lost by it.
- A rival makes five listed swirls on the player's deal, and loses no gold. Pete's words have at
  most five letters, and Sal's seven.
- A rival's swirls are given out exactly when the player has made five on the same deal, and they
  earn just the score that was announced. The compiler stops the page from reading them directly.
- The best word is listed, spares the gold that's left and isn't on the list of crude words. No
  other such word washes more, or wins a tie with it, and its count is right. There's none exactly
  when the gold is gone or no such word washes anything. A tip is the same, among the words that
  none of the three rivals swirls on that deal.
- The report has each swirl in order, with what it washed. It judges each against the best word for
  the pan just before it, as "The assayer" says.
- A weighing counts just the words that are left. Purity is the gold's share of the weight, rounded
  down to a tenth of a percent, so it's 100% only with gold and no gravel. Each nugget is worth $1
  for each percent. Any gold is worth something, and more gold or less gravel is never worth less.
- The pay is the worth less $20 a tip, and never below $0.00. The pan that pays more wins.
- A copied result's line of figures is marked as practice exactly when they differ from the first
  weighing that it's given. That the page gives it the right one is only tested.
- Saving a pan keeps the swirls that it's given, and changes no other pan and no tips. A first
  weighing adds one row to the logbook, with both scores, the rival and the number of tips. No other
  save changes the logbook.
- Removing a row takes out just that row, and leaves the others in order. It changes no pan's
  swirls, tips or first weighing, and no setting. The pan still counts as logged, so no save logs it
  again, and its tips stay free.
- A tip is free exactly when it has been bought or its pan is logged. Any other is sold exactly when
  the pan has fewer than three, and its swirls and tips haven't changed since the offer. Buying adds
  that tip, and changes nothing else.
- Erasing does nothing if the pan's swirls have changed since the question. Otherwise it leaves the
  swirls that it's told to keep, and drops the tips exactly when the pan is logged. It never
  touches another pan, the logbook or the settings.
- "New pan" never picks the number that it started from.
- Taps wait in the order that they began, and each is given out once, as soon as its own finger and
  all before it have lifted. Dropping a swipe drops no other finger's tap. Telling a swipe from a
  tap, and hearing the fingers, are only tested.

These are proved too, but rest on Stet's experimental model of a page:

- The page only erases swirls or buys a tip, in the ways above, after a yes. That the yes was to the
  right question is only tested.
- It only removes a row, in the way above, after a yes to the question that names that pan.
- A swirl's sound is only asked for after the swirl has been handed over for saving. The one
  function that asks for sounds asks for none when it's told that the sound is off.

Where the proofs stop:

- **It isn't proved that saved games are never lost.** The page could change them without going
  through those rules. A slip that emptied the logbook without asking, or let a frozen tab save
  over newer swirls, would pass every proof. Only tests guard against that.
- It isn't proved that the page gives each rule the right pan, rival or sound setting, or shows its
  answer. So a slip could show a rival's swirls early, or a tip that wasn't paid for.
- It isn't proved that dealing, or a rival's play, always succeeds. Each stops with an error if the
  word lists leave it no choice.

These are only tested:

- That the page shows what those rules work out. Page tests read back the scores, the forecast, the
  ledger, the keys, the hints, the tips, the report, the logbook, and the list of words during a
  replay. Most use pan 8, and one plays three other pans against a plain version of the rule.
- That a tip isn't on the page until it's bought, and that the first weighing pays once for each
  that was shown. Drawn sessions in two tabs check that, and other tests freeze a tab.
- That the offer goes, and the report closes, when their pan changes, and that only a weighed pan
  has a report.
- The canvas. Tests read every word that it writes, which letters are highlighted, and both lines on
  the rim, through a replay too. In pixels, they check the stones' colors, and that four stones and
  the rim have ink where their letters belong. No test checks a letter's shape.
  test/graphics_reset.mjs ends Chromium's graphics process, and finds every pixel back afterward.
- That on pan 8, no word of any rival is in the page's text, tooltips or labels before the weighing,
  and that playing Sal's words yourself earns exactly Sal's score. On other pans, a hint or a gray
  word may happen to be one that a rival plays.
- That a hint goes when its pan does, and that the page's keys edit the field as real ones do, under
  up to three fingers at once. test/thumbs.mjs adds fingers that slip, and a screen reader's bare
  clicks. All of these touches are emulated.
- That the keys, the dialogs' titles and the weighing's focus are in sight on seven sizes of screen,
  and the offer and the report's rows on four.
- That no button in the header or on the desk drops the keyboard's focus, and that a replay's keeps
  it from "Watch" to "Stop watching" and back, unless the player moves it.
- That "Start over" and "Retry from here" erase the swirls that they asked about and no others,
  whatever another tab does meanwhile, and that their question goes when the pan changes.
- That "Earned" and "Won" add up just the rows that are listed, that each "Remove" asks about its
  own row, and that the question goes when that row does. Drawn sessions in two tabs are compared
  with a plain model. Other tests check the order, the focus, a frozen tab, Back and six sizes of
  screen.
- Which rival a pan is shown against. Drawn sessions in two tabs are compared with a plain model,
  and test/back_cache.mjs tries a page that Chromium kept alive for Back.
- That unreadable saves are kept, and that their notice stays until it's dismissed.
- That changing the rival or the sound leaves the logbook and other games alone.
- That a number always deals the same pan, of 200 different listed words. test/every_deal.stet holds
  all 9,999 to what was published, with every hint that wasn't crude. A test does the same for the
  original word list, and another adds 5,000 made-up words and finds three pans unchanged.
- That every rival can play every pan, and makes the swirls that were published.
  test/rival_swirls.stet tries every tenth pan. `stet run --release slow/every_pan.stet` tries them
  all, in about a minute, and isn't part of `stet test`.
- That four regular families of adverbs and nouns are listed. No test can say what else is missing.
- That today's pan follows the player's own date, that a fresh visit opens it, and that an
  unfinished game outlasts midnight. Drawn visits, reloads and returns are compared with a plain
  model, and test/bookmark.mjs tries pages that Chromium kept alive for Back.
- Which sound each swirl asks for, and that none is asked for while the sound is off. test/audio.mjs
  has Chromium stop the audio and refuse to resume it, and fakes Safari's "interrupted". No test
  listens to the sound itself.
- That tabs share a pan's swirls, even if one was frozen while another played.
- How amounts are written out, the rivals' choice of words, the word endings, the layout of the
  stones, their motion, and the browser's storage.

## The code

All of it is in site/src.

| Part | Files |
|-|-|
| The rules, with their claims | word, lexicon, crude, deal, pan, assay, assayer, rival, opponent, notebook |
| The word lists | words/, with inflection for their endings |
| Where the stones lie, and how they move | stone, heap, motion |
| The state | game, history_entry, replay, taps, lost_games |
| The canvases | pan_canvas, paint_pan, paint_stone, lettering, river |
| The rest of the page | app, scales, swirl_form, keyboard, ledger, weighing, hints, tips, report, logbook, remove_row, start_over, help, wording, sound |

**To add a word,** put it in site/src/words/added: in nouns.txt or verbs.txt if its endings are
regular, and otherwise in others.txt, with each form written out. It must be 3 to 18 small letters.
The player can then swirl it, and it may be suggested, or be a tip or a report's best word. No deal,
hint or rival changes, since those use only the original lists, which are directly in words/. Leave
those alone, and remove no word, or saved games and shared links would change their meaning.
`stet test --scripts` fails if the original lists change. If a new word is crude, put it in
crude.stet too.

The page uses Stet's look, icons, dialog, toasts, tooltips, combobox and data table. The ledger and
the weighing don't use the data table, since they're plain lists of steps, with no columns.
