# Reviews

Bugs 1, 2, 5, 6 and 7 have since been fixed, as has the line across the mouth. The rest still stand.

## 2027-01-08, at e48c5b0

I read all of the code, and worked the built site in Chromium. I tried odd strokes, a stroke of
3,000 points, walls shaved until the brush refused, recasting at C7, and eight ways to interrupt
"Tune it for me". In the row I tried dragging with 16 bells, melting eight and putting them back,
two tabs, the Back button, and listening for a silent prime. For saving I tried full, blocked and
damaged storage, and killing the browser: just after a tab closed, twice running, and with a slow or
a restored tab afterward. I also ran the rules for scales, recasting and hanging on 300 to 400
random strokes. No proved rule failed, and nothing panicked.

### Bugs, worst first

**1. A tab that's restored after a crash gets an old bench, and its next change destroys the newer
one.**

- Input: cast the Church bell, and wait 12 seconds. Press "Tune it for me", and recast it at C4.
  Wait 30 seconds, kill the browser, and let it restore the tab. Headless Chromium has no Restore
  button, so I set `profile.exit_type` to `"Normal"` in the profile's Default/Preferences, and
  started it with `--restore-last-session`.
- Right answer: the true C4 bell. README.md says that a restored tab counts as a reload, and that a
  change to the last bench that's two seconds old outlasts a killed browser and shows when the page
  reopens.
- What it did: the tab had the untuned A3 bell, with no notice, even after a reload. A new tab still
  got the C4 bell, but only until the restored tab's bench changed. After "Draw another" there,
  neither Undo nor a new tab had it.
- It was the same after 3, 8 and 10 seconds, and right after 75 seconds or a clean quit. When the 12
  seconds came before the casting, the restored tab had a clean sheet.

**2. After one failed save, a tab can stop saving the row until it's reloaded, without saying so.**

- Input: hang the Church bell. Fill the site's local storage, hang the Lily, and dismiss the notice
  that it couldn't be saved. Free the storage, and hang the Bowl in a second tab. Back in the first,
  press "Draw another", hang the Temple bell, press "Draw another" again, and reload.
- Right answer: the first tab shows the Bowl, and the Temple bell is saved, since there's room. Or
  else the page says that it can't save. README.md says that all tabs share the row, and that "if
  the browser can't save, the page says so".
- What it did: the first tab never showed the Bowl. It hung the Temple bell with no notice, to make
  A3 A4 F3. The only hint was that the bell stayed on the bench too. After the reload the row was
  A3 B♭3, and the Temple bell was gone. In another run, three bells in a row were lost this way.
- It's the same if the second tab makes the room by melting bells. With no change from another tab,
  saving resumes, and while the storage stays full, the notice comes back.

**3. One wrong letter in a saved field's name loses the row, the bench or a place, with no notice.**

- Input: hang the Church bell and the Lily. In local storage, under `stet-account/:unsent/row`,
  change `"hung"` to `"hunx"`. Reload, and hang the Bowl.
- Right answer: README.md says that for damage to the row itself "the page says so", and that the
  text is copied to `row.unread` before it's saved over.
- What it did: the row opened empty with no notice, and there was no `row.unread` afterward. The old
  text was under `row.replaced`, which README.md doesn't mention.
- Likewise, `"belx"` for `"bell"` in session storage's `bench` gave a clean sheet with no notice.
  And with `"spox"` for `"spot"`, a Church bell that was struck 12 rings up went back to its lip,
  with no notice.

**4. A scale can be struck at two different places.**

- Input, by keys: cast the Church bell, and choose the hum. Make passes with the fine brush one ring
  up from the lip, until one is refused (the 259th). Strike it 20 rings up, where the hum is 13%,
  and press "Hang a scale".
- Right answer: one place for all eight, as the ticket and README.md both say. It could be the last
  blow's or the usual one.
- What it did: C♯4, F♯4, G♯4 and B♭4 kept the blow (13%, <1%, 3%, <1%, <1%, 5%, 44%, <1%). B3, E♭4,
  E4 and B4 got their usual place (100%, 100%, 100%, 100%, 100%, 39%, 11%, 11%). The dots differ
  too, though the toast just says that "it rings in its usual place".
- It's rare, since the hum has to be very near an eighth. Of 264 patterns shaved to refusal at one
  ring, 12 had such a place. None of 300 unshaved strokes did.

### For the owner to decide

README.md names each of these gaps, and each could hurt.

- **Much of the wall can't be kept as a hung bell's place.** The ticket asks for the last blow with
  no exception, but one that gives under an eighth of the hum is dropped, with a toast. That's the
  top 16 of the Lily's 33 rings, and the top 8 of the Church bell's. The Lily struck 17 rings up
  has a clear sound of its own (hum 11%, prime 91%), but hangs with the sound of its lip.
- **A line across the mouth is only left out if it's exactly level,** which a hand seldom manages.
  I drew the Church bell's side and closed its mouth with a line that dropped one pixel halfway.
  That cast a 922 kg B3 bell with a floor, in place of a 614 kg A3.
- **Closing a tab can lose a tuned bell without asking.** Tune one, cast the Bowl in a second tab,
  and close the first. A new tab has the Bowl.
- **A hung bell doesn't sound its note if that's under 20 Hz.** A wide bell that I shaved thin all
  over hung as "G♯-1", with nothing at its 12.8 Hz hum and no notice. It takes a great deal of
  shaving.

## 2027-01-08, second review, at 04577e2

I read the code and the earlier tickets, and worked the released site in Chromium where the first
review hadn't. I tried a hidden tab, a server that drops out, bells drawn with both sides, Caps Lock
and AZERTY, double clicks, a held Enter, moving bells by touch, and by keys while another tab melts.
I also tried three earlier builds beside this one, killing the browser under a held brush, 16
recastings in a row, and about 500 random steps with the animations on. No proved rule failed, and
nothing panicked. The code hasn't changed since the first review, and I didn't repeat its bugs.

### Bugs, worst first

**5. A bell that's drawn with both sides can be cast with a folded top that wasn't drawn.**

- Input: draw one stroke through (−200, 450), (−140, 150), (140, 152) and (200, 450), where x is from
  the center line. That's a cowbell's outline, whose flat top drops by two pixels.
- Right answer: the cowbell, as from its other end, with a level top, or from one side alone. Each
  of those gives 590 to 594 kg, and a hum of 183.0 or 183.1 Hz. README.md says that the bell has the
  stroke's shape, and founding.tests that a side drawn "on both sides" makes the same bell.
- What it did: it cast a 746 kg bell with a hum of 188.9 Hz, and a lid on top. From the crown, the
  wall runs out to a radius of 25 cm, back in to 6 cm, and out again, which takes up half of the 33
  rings. The sheet showed no such fold during the stroke, and there was no notice.
- With each corner up to 6 pixels astray, 6 of 20 such outlines were folded. A church bell's
  outline, with a flat top that dropped by one pixel, was a 660 kg B♭3 in place of a 615 kg A3.

**6. One failed download leaves the page mute until it's reloaded, and it blames the browser.**

- Input: open the page, let the connection drop, and press "Church bell". Bring the connection back,
  wait ten seconds, choose the hum, hang the bell and ring it. I had the server drop its connections,
  since the sound still loads under DevTools' "offline".
- Right answer: sound once the connection is back, or a notice that says what's wrong. "Tune it for
  me" does both in the same case.
- What it did: every blow was silent, and the page never asked for the sound's script again. It said
  "This browser won't play the bells. Their sound needs Web Audio, over https.", which was false, and
  gives no reason to reload. A reload brought the sound back.

**7. Switching tabs during "Tune it for me" leaves the brush scraping until you come back.**

- Input: with animations on, cast the Temple bell, press "Tune it for me", and switch to another tab
  a second later. It's the same if you switch at once, during the search.
- Right answer: the noise stops. The tuner's ticket (a6bd2e9) says that it's over in five seconds,
  and README.md that the show is shortened if the search is slow.
- What it did: three minutes later, the hidden tab still said "Shaving it true…", and was still
  scraping, with peaks of 0.09 at Web Audio's output, where a blow has about 0.45. It only ended when
  the tab was shown again. The bell was true, and nothing was lost.

### For the owner to decide

- **Undo only goes back 200 steps,** which neither the page nor README.md says. Each click of the
  brush is a step. I had the Temple bell tuned, made 205 single passes, and undid all that I could.
  It stopped at +8¢, −3¢ and +4¢, and the true bell was gone.
- **Going back to the last version loses every bell's place,** as README.md warns. I hung a bell
  that was struck 12 rings up, served 1979baf again, and hung the Lily there. The first bell was
  back at its lip, with no notice. A tab that was left open from before the upgrade did no harm,
  since it refused to save and said so.
- **A scale loses a silent tone,** as README.md also warns. With the Church bell struck at its
  prime's still point, the prime is silent in the first bell and "<1%" in the other seven.
