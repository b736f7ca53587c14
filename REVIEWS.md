# Reviews

## 2027-01-08, at e48c5b0

I read all of the code, and worked the built site in Chromium. I tried odd strokes, a stroke of
3,000 points, walls shaved until the brush refused, recasting at C7, and eight ways to interrupt
"Tune it for me". In the row I tried dragging with 16 bells, melting eight and putting them back,
two tabs, the Back button, and listening for a silent prime. For saving I tried full, blocked and
damaged storage, and killing the browser: just after a tab closed, twice running, and with a slow or
a restored tab afterward. I also ran the rules for scales, recasting and hanging on 300 to 400
random strokes. No proved rule failed, and nothing panicked.

### Bugs, worst first

**1. A tab that's restored after a crash gets an old bench, and its next change destroys the newer
one.**

- Input: cast the Church bell, and wait 12 seconds. Press "Tune it for me", and recast it at C4.
  Wait 30 seconds, kill the browser, and let it restore the tab. Headless Chromium has no Restore
  button, so I set `profile.exit_type` to `"Normal"` in the profile's Default/Preferences, and
  started it with `--restore-last-session`.
- Right answer: the true C4 bell. README.md says that a restored tab counts as a reload, and that a
  change to the last bench that's two seconds old outlasts a killed browser and shows when the page
  reopens.
- What it did: the tab had the untuned A3 bell, with no notice, even after a reload. A new tab still
  got the C4 bell, but only until the restored tab's bench changed. After "Draw another" there,
  neither Undo nor a new tab had it.
- It was the same after 3, 8 and 10 seconds, and right after 75 seconds or a clean quit. When the 12
  seconds came before the casting, the restored tab had a clean sheet.

**2. After one failed save, a tab can stop saving the row until it's reloaded, without saying so.**

- Input: hang the Church bell. Fill the site's local storage, hang the Lily, and dismiss the notice
  that it couldn't be saved. Free the storage, and hang the Bowl in a second tab. Back in the first,
  press "Draw another", hang the Temple bell, press "Draw another" again, and reload.
- Right answer: the first tab shows the Bowl, and the Temple bell is saved, since there's room. Or
  else the page says that it can't save. README.md says that all tabs share the row, and that "if
  the browser can't save, the page says so".
- What it did: the first tab never showed the Bowl. It hung the Temple bell with no notice, to make
  A3 A4 F3. The only hint was that the bell stayed on the bench too. After the reload the row was
  A3 B♭3, and the Temple bell was gone. In another run, three bells in a row were lost this way.
- It's the same if the second tab makes the room by melting bells. With no change from another tab,
  saving resumes, and while the storage stays full, the notice comes back.

**3. One wrong letter in a saved field's name loses the row, the bench or a place, with no notice.**

- Input: hang the Church bell and the Lily. In local storage, under `stet-account/:unsent/row`,
  change `"hung"` to `"hunx"`. Reload, and hang the Bowl.
- Right answer: README.md says that for damage to the row itself "the page says so", and that the
  text is copied to `row.unread` before it's saved over.
- What it did: the row opened empty with no notice, and there was no `row.unread` afterward. The old
  text was under `row.replaced`, which README.md doesn't mention.
- Likewise, `"belx"` for `"bell"` in session storage's `bench` gave a clean sheet with no notice.
  And with `"spox"` for `"spot"`, a Church bell that was struck 12 rings up went back to its lip,
  with no notice.

**4. A scale can be struck at two different places.**

- Input, by keys: cast the Church bell, and choose the hum. Make passes with the fine brush one ring
  up from the lip, until one is refused (the 259th). Strike it 20 rings up, where the hum is 13%,
  and press "Hang a scale".
- Right answer: one place for all eight, as the ticket and README.md both say. It could be the last
  blow's or the usual one.
- What it did: C♯4, F♯4, G♯4 and B♭4 kept the blow (13%, <1%, 3%, <1%, <1%, 5%, 44%, <1%). B3, E♭4,
  E4 and B4 got their usual place (100%, 100%, 100%, 100%, 100%, 39%, 11%, 11%). The dots differ
  too, though the toast just says that "it rings in its usual place".
- It's rare, since the hum has to be very near an eighth. Of 264 patterns shaved to refusal at one
  ring, 12 had such a place. None of 300 unshaved strokes did.

### For the owner to decide

README.md names each of these gaps, and each could hurt.

- **Much of the wall can't be kept as a hung bell's place.** The ticket asks for the last blow with
  no exception, but one that gives under an eighth of the hum is dropped, with a toast. That's the
  top 16 of the Lily's 33 rings, and the top 8 of the Church bell's. The Lily struck 17 rings up
  has a clear sound of its own (hum 11%, prime 91%), but hangs with the sound of its lip.
- **A line across the mouth is only left out if it's exactly level,** which a hand seldom manages.
  I drew the Church bell's side and closed its mouth with a line that dropped one pixel halfway.
  That cast a 922 kg B3 bell with a floor, in place of a 614 kg A3.
- **Closing a tab can lose a tuned bell without asking.** Tune one, cast the Bowl in a second tab,
  and close the first. A new tab has the Bowl.
- **A hung bell doesn't sound its note if that's under 20 Hz.** A wide bell that I shaved thin all
  over hung as "G♯-1", with nothing at its 12.8 Hz hum and no notice. It takes a great deal of
  shaving.
