# Panning for Words

This is a word game that runs in a browser. A prospector's pan holds 197 gray words and three golden
ones. You swirl it with five words of your own, to wash out the gravel and keep the gold. Then your
pan is weighed against a rival's. There's a new pan each day, and friends can play the same one.
SPEC.md is the brief, and the rules below fill it in.

## Run it

The game is written in Stet, whose pages are experimental. It has only been tried in Chromium.

    stet run --watch    # serves it at http://127.0.0.1:8080, and needs Node 22.15 or later
    stet prove          # proves the claims
    stet test --scripts # runs the tests, which need Chromium and take about ten minutes
    stet release        # writes the site to site/dist

## Play a pan

Open http://127.0.0.1:8080/?pan=8. The gold is "royal", "luck" and "agate", and the scales show that
your rival, Pete, has made $150.00. Type these five words, and press Enter after each.

    introduces  milkshake  warping  noon  noon

They wash 130, 30, 10, 0 and 0 gray words, and none shares three letters with a nugget. That leaves
the gold and 27 gray words, so the pan is 68.9% pure and pays $206.70. The page says "Eureka! You
beat Pete by $56.70." You can now watch Pete's swirls, or read the assayer's report on your own.

## The rules

### Swirls

- A swirl washes away every word that shares three or more different letters with it, gold included.
- As you type, the gravel that would go turns blue, and the gold that would go turns red. Nothing
  stops you from swirling it anyway.
- A word that isn't listed is refused, and costs no swirl. A listed one always counts, even if it
  washes nothing or has been used before. The list has about 42,000 words in American spelling.
- Click a gray word for a hint, which is a swirl that removes it and spares the gold. "List the
  words" gives the same hints without a pointer. A hint goes when its pan does.
- No hint or suggestion is one of the crude words in site/src/crude.stet. They still count when
  they're typed in full.

### The keys

- The keys on the page are also a chart. A fuller key is in more of the gravel, a dot is a nugget
  that has its letter, and a red key would cost you a nugget.
- Taps count in the order that the keys were touched, even if they overlap, so a key that's held
  keeps later ones waiting. A finger that moves more than 15 pixels is swiping, and types nothing.

### The pay

- Purity is the gold's share of the weight, rounded down to a tenth of a percent. A nugget weighs as
  much as 20 gray words.
- Each nugget is worth $1 for each percent. By purity alone, one clean nugget would beat three, but
  by money, one at 100% loses to three at 50%.
- The pay is the pan's worth less $20 for each tip, used or not, and is never below $0.00. It's the
  money on the scales, in the logbook and in the copied result. It decides the verdict and the
  winning sound.

### Rivals

- Pete knows words of up to five letters, Sal up to seven, and Ida of any length. They know only the
  37,000 words that the list began with, and their swirls on a pan never change.
- You see your rival's score from the start, and can watch their swirls once you've made yours.
- A rival needn't be beatable on every pan. Ida cleans pan 949, so a tie is the best there.
- An unfinished pan is played against your choice of rival. One that has just been weighed stays
  against the rival who was played, until it's opened again or you pick another in that tab.
- A finished pan opens against the rival of its first weighing, and leaves your choice alone.
  Picking a rival there shows their score and swirls, and becomes your choice.

### The assayer

- The best word for a pan as it stands is the listed word that washes the most gray words, spares
  every nugget still there, and isn't crude. Ties go to the shorter, then to the first in the
  alphabet. There's none if no gold is left, or if no such word washes anything.
- A tip is the best word, passing over all three rivals' swirls on that pan. The assayer sells up to
  three a pan, and first says only how many gray words it washes.
- A bought tip goes in the field, and isn't swirled. It stays on show during play, and is free from
  then on, whether you pick it or he gives it again. Otherwise, with three bought or no word to
  give, he says so and charges nothing.
- Tips belong to their pan. They and their fees outlast a reload and, until the pan's first
  weighing, "Start over". A row of the logbook and a copied result give the number of tips, if any,
  but never their words.
- His report on a weighed pan sets each swirl beside the best word for the pan just before it, which
  may be a rival's. It says "Nothing to gain" if there was none, or "Best" if the swirl lost no gold
  and washed at least as many. It closes if the pan or its swirls change.

### First weighings and the logbook

- A pan's first weighing is the only one that's logged, since after it you've seen the rival's
  swirls. The logbook has a row for it, which never changes. Unfinished pans aren't listed.
- "Remove" takes a row out for good, in every tab, and "Earned" and "Won" add up just the rows that
  are left. The logbook stays open, sorted as it was, with the focus inside it.
- The pan keeps its swirls, tips and pay. It also keeps its first weighing for every other rule, so
  it's never logged again. The question that "Remove" asks says so.

### Starting over, and practice

- "Start over" erases a pan's swirls. "Retry from here", in the report, keeps only those before its
  row.
- Practice begins when any swirl is erased after the pan's first weighing. The old tips and fees go.
  From then on a tip goes straight into the field, and is free, unlimited and not kept.
- A result counts as practice if its nuggets, its number of gray words left or its number of tips
  differ from the first weighing's. The page then says what the logbook keeps, or that the pan was
  removed from it, and the copied result's second line ends with " (practice)". Any other result
  tells what the first try did, and has no mark.

### Questions

- Erasing swirls, buying a tip and removing a row each ask first. The question goes if you leave the
  page, or if Back or another tab changes what it's about. For erasing, that's the pan and its
  swirls. For a tip, it's those and the pan's tips, and for a removal, it's that row.
- A frozen tab that missed such a change, and agrees late, erases nothing, is sold nothing and
  removes no other row.

### Which pan opens

- There are 9,999 pans, and an address such as `?pan=8` opens the same one for everybody, with any
  game that you have there. "New pan" picks any other.
- A fresh visit to an address with no number, or an impossible one, opens today's pan by your own
  date, whatever the tab has shown before.
- Past midnight, an open game stays until you press "Today's pan", and Back returns to it.
- A reload keeps that game only if it's partway through, and so does a visit or a Back that the
  browser treats as a reload. A pan with a tip counts as partway through, even with no swirls.
- Each such visit in a tab's history keeps its own pan. In a browser without the Navigation API,
  those that are loaded again share the latest.

### Saving, and the browser

- Games, tips, the logbook and your settings are kept in the browser, and its tabs share them.
- Saved games that can't be read are set aside whole, and play goes on. A notice says so in every
  tab until it's dismissed, even after a reload. At the next save, the text is moved to the key
  "panning-for-words.unread", and any later ones to "panning-for-words.unread.2" and so on.
- If the browser resets its graphics, the pan and the river are painted again once they're restored.
- If the browser has stopped the audio, the next swirl starts it again, unless the sound is off. If
  the browser refuses, or takes over three seconds, that swirl is silent, and still counts.
- No button in the header or on the desk drops the keyboard's focus. A replay's button keeps it from
  "Watch" to "Stop watching" and back, unless you move it.

## Known limits

- The browser's storage has no lock. Two tabs that save at almost the same moment can lose a swirl,
  a tip or a removal, with no warning, even on different pans.
- A browser that's killed can lose a minute of saves, with no warning. If its storage is full, the
  page warns you, and your changes last only until a reload, which also brings back a removed row.
- A tab left open since before the assayer came, or before "Remove" did, saves nothing, and warns
  that it couldn't.
- If the site is rolled back to before "Remove", a save there forgets the removed pans, which can
  then be logged again.
- "Swirl" isn't one of the keys, so a tap on it that overlaps another does nothing.
- On a phone, "Remove it" can appear where "Remove" was, so a slow double tap can remove a row.
- On a phone 320 pixels wide, "Earned" runs into "Won" once it reaches $10,000.
- If only the screen's pixel density changes, the pan stays at its old sharpness until it changes.
- In high-contrast mode, no key is shown as fuller, red or used. The dots remain.
- The word list was written for this game, and lacks some real words, such as "criterion" and
  "assayer". Its regular endings make a few odd ones.
- A rival swirls one of the milder crude words on 132 pans, such as 797. The list of crude words is
  a matter of judgment, and lacks "queer", which is a hint on pan 1248.

## What is proved

`stet prove` proves these of the functions that hold the rules, for every input.

- **Washing** follows its rule, for gold and gravel alike, and what's left is just what no swirl
  washed. A swirl is accepted exactly when it's listed and fewer than five have been made, and a
  refused one changes nothing. A forecast comes true, and the ledger gives what each swirl took.
- **A deal** has three golden words and 197 gray ones. Each gray one has a hint that washes it away
  and spares all three. No hint or suggestion is on the list of crude words.
- **A rival** makes five swirls on the player's deal, within their length of word, and loses no
  gold. Those are given out exactly when the player has made five on that deal, and earn just the
  score that was announced. The compiler stops the page from reading them directly. They and the
  hints all come from the original word list, and every word on that can be swirled.
- **The best word, a tip and the report** are as "The assayer" says, with the right counts.
- **Purity, worth and pay** are as "The pay" says, and the pan that pays more wins. Any gold is
  worth something, and more gold or less gravel is never worth less.
- **Saving** keeps the swirls that it's given, and changes no other pan and no tips. A first
  weighing adds one row, with both scores, the rival and the number of tips, and no other save
  changes the logbook. A saved game comes back as its first five listed swirls, in order.
- **Buying** adds one tip and changes nothing else. It happens exactly when the tip isn't free, the
  pan has fewer than three, and its swirls and tips are as they were at the offer. A tip is free
  exactly when it has been bought or its pan has a first weighing.
- **Erasing** does nothing if the swirls have changed since the question. Otherwise it leaves those
  that it's told to keep, drops the tips exactly when the pan has a first weighing, and changes
  nothing else.
- **Removing a row** takes out just that row, and leaves the others in order. It changes no pan's
  swirls, tips or first weighing, and no setting.
- **A copied result** is marked as practice exactly when it differs from the first weighing that
  it's given.
- **"New pan"** never picks the number that it started from.
- **The queue of taps** keeps them in the order that they began. It gives each out once, when its
  own finger and all before it have lifted, and dropping a swipe drops no other finger's tap.

These are proved too, but rest on Stet's experimental model of a page.

- The page only erases swirls or buys a tip, in the ways above, after a yes. It only removes a row
  in the way above after a yes to the question that names that pan.
- Every question is asked by one function. That it takes them down on leaving is only tested.
- A swirl's sound is only asked for after the swirl has been handed over for saving. The one
  function that asks for sounds asks for none when it's told that the sound is off.

## What is only tested

- **It isn't proved that saved games are never lost.** The page could change them without going
  through the rules above. A slip that emptied the logbook without asking, or let a frozen tab save
  over newer swirls, would pass every proof.
- **It isn't proved that the page uses the rules rightly.** A slip could give a rule the wrong pan,
  rival, first weighing or sound setting, or show something other than its answer, such as a rival's
  swirls too early or a tip that wasn't paid for. Page tests read it back, mostly on pan 8.
- **It isn't proved that dealing, or a rival's play, always succeeds.** Each stops with an error if
  the word lists leave it no choice. The tests hold all 9,999 deals, and the rivals' swirls on every
  tenth, to what was published. `stet run --release slow/every_pan.stet` tries the rivals on every
  pan, in about a minute, and isn't part of `stet test`.
- Which pan opens, which rival is shown, the logbook's totals and the fees paid in two tabs are
  compared with plain models, in sessions that are drawn at random.
- It's only tested that a yes to erase or buy was to the right question, that questions go when they
  should, and that unreadable saves are kept.
- Hearing the fingers, telling a swipe from a tap, the focus, the layout, the canvas, the choice of
  sound, the word endings and how amounts are written are all only tested too.
- All touches in the tests are emulated. No test listens to the sound, checks a letter's shape or
  uses a real screen reader.

## The code

The code is in site/src, and each file's tests are beside it. The page tests share their steps and
saves in playing.tests, and helpers.tests has plain versions of the rules to check against. The
scripts in test/ do what a page test can't.

| Part | Files |
|-|-|
| The rules, with their claims | word, lexicon, crude, deal, pan, assay, assayer, rival, opponent, notebook, taps |
| The word lists | words/, with inflection for their endings |
| What's saved | saves, lost_games |
| The open pan, and its rival | address, game, shown_rival, replay |
| What the player does | field, moves, question |
| Where the stones lie, and how they move | stone, heap, motion |
| The canvases | pan_canvas, paint_pan, paint_stone, lettering, river |
| The desk | scales, swirl_form, keyboard, key_button, ledger, tips, weighing, start_over |
| The dialogs | help, hints, report, logbook, remove_row, wide_dialog |
| The rest of the page | app, wording, sound |

To add a word, put it in site/src/words/added: in nouns.txt or verbs.txt if its endings are regular,
and otherwise in others.txt, with each form written out. It must be 3 to 18 small letters, and if
it's crude, it goes in crude.stet too. The player can then swirl it, and it may be suggested, or be
a tip or a report's best word. No deal, hint or rival changes, since those use only the original
lists, which are directly in words/. Leave those alone, and remove no word, or saved games and
shared links would change their meaning. `stet test --scripts` fails if the original lists change.

The page uses Stet's look, icons, dialog, toasts, tooltips, combobox and data table. The ledger and
the weighing don't use the data table, since they're plain lists of steps, with no columns.
