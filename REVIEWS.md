# Reviews

## 2027-01-09, of f84b37f

**No bug was found.** Six things are listed below for the owner to decide.

### What was tried

In Chromium, on the built page, mostly with the frames driven by hand:

- The ticket's cases 1 and 3 to 8.
- About 4,500 random moves in 125 rounds, in both bags, among choices by hand, hints, reloads and
  switches of bag. A separate model read the drawing, and agreed on every stride, delivery, score,
  fine, chosen letter, "The express is late" and total of the legs.
- Two tabs, storage that's full or forbidden, a page that Back thaws (in a marsh, and after another
  tab set a best), midnight, three other locales, and odd links.
- Keys while the help is open, double clicks, seven small screens in dark mode, the saved map, and a
  kept round of 6,012 strides, which opens in under two seconds.
- The drawn shores against the boot's circle at 72,000 points. They differ by a twentieth of a
  league at most.

With the rules alone, in 5,531 countries, which include 1 to 3,400 and every day of 2027:

- Each is generated in under a quarter of a second, natively. README.md's count of those with no
  reply is right. Par matched a search of every order, in both bags, in one country of every twenty.
- Following the way through the special bag on time, 50 ms early or 50 ms late by the game's clock
  always ended, with no fine, splash or marsh.

### For the owner to decide

README.md allows or leaves open each of these, but each could cost a player. The worst is first.

1. **Presses that are 50 ms early by a real clock can still bring a fine.** Open
   `?country=58&bag=special` at 60 frames a second, and show the way. Press 50 ms before the boot
   first points along each hint. The boot comes down at 0, 102, 309, 111, 206, 351, 266 and 56, up
   to 6 degrees off, and the express that's due by 4 arrives on the eighth stride, with a fine.
   Country 187 is fined too, and 336 splashes. With the rules alone, 10 of countries 1 to 1,000 gave
   that player a fine, a splash or a marsh. Rule 6 in README.md says that an early press has up to a
   frame less room, but the ticket's "Must hold" and the help both promise a plain 50 ms.
2. **An idle tab can wipe out a round with one key.** Open `?country=1` in two tabs. In the first,
   press at 246, 312, 42, 252, 60, 330, 66, 102, 180, 216 and 30. In the second, press →. Reload the
   first, and it says "Your round has been picked up again" at 0 strides. The eleven are gone for
   good. README.md says that the last change wins, and choosing a letter counts as a change.
3. **With storage full, a round is lost with no warning.** In country 1, take four strides, fill the
   site's storage, and take four more. Nothing is said, and a reload starts at 0. A best that can't
   be stored does get a notice.
4. **A reload after midnight leaves yesterday's round behind.** Open the page with no `?country`,
   take a stride, and reload once the date has changed. It opens the new day's country, and nothing
   on the page leads back. The round is still kept, but only for a player who knows to type
   yesterday's date as the country, as in `?country=20270109`.
5. **A double tap on a button can take a stride.** At 360 by 640, tap "Back to the map" in the help
   twice, 200 ms apart. The second tap puts the boot down, wherever it is. At 1280 by 800, a double
   click on the report's "Another country" likewise starts the new round at 1.
6. **While the way is shown, a delivery doesn't bring the choice back to the express.** In country
   1's special bag, choose Great Kettleford, show the way, and press at 276 and 300, which delivers
   to Less Puddlethorpe. Great Kettleford stays chosen, though the express has two strides left.
   With the way hidden, the express is chosen. README.md decided this, but the ticket says that the
   express is chosen "after another letter's delivery", with no exception.

## 2027-01-09, a second look, of 5910e62

**One bug was found, in the layout.** Six more things are listed for the owner to decide. The code
hasn't changed since the review above, so its six still stand.

### What was tried

In Chromium, on the built page, where the first review didn't look:

- The ticket's case 2 with real frames, and presses up to 4 degrees late. There was no fine in any
  of the four countries, and each boot landed where it was drawn.
- 350 random turns of play, Back, Forward, reloads, Start again and switches of bag, some in the
  pause before a report. Each of the 154 returns showed the round or the report as it was left.
- Quitting the browser and killing it, Back and Forward under the help, and where the focus goes.
- Fingers: taps, a long press, a swipe, a pinch and the first sounds. The report's zoom, par's route
  and a copied challenge.
- Large text, zoomed pages, forced colors, and a processor that's six times slower.
- Half an hour of frames and 60 new countries in one page, which ended at 11 MB of heap.
- 200 countries against a native build of the rules. Their places and the special bag's par agree,
  no two places' labels collide, and the express's letter opens in sight on a phone.

With the rules alone, in 11,034 countries spread from 3,401 to 99,985,018, both bags were made and
the outlines traced with no panic, each in about a second at worst. 23 have no reply, and 54691813
has no terms for the left boot. Following the way finishes that one, and 11721, which has no reply.

### The bug

1. **With large text on a small phone, the map shrinks to a sliver, and the game can't be played.**
   - Input: open `?country=1&bag=special` at 360 by 640, with the browser's font size at 24 px, which
     is Chromium's "Very large". Or open it at 240 by 427, which is that screen zoomed to 150%.
   - Right answer: a map that's big enough to aim on, even if the page has to scroll. The game is
     played by watching the boot, and README.md says that on a small screen the map follows the
     courier.
   - What it did: the map is 19 px high, or 12 px when zoomed, and the boot's whole circle is drawn
     inside that. It's no bigger after a stride, when the line is short, and the page doesn't scroll.
     The map is 72 px high at 288 by 448 (360 by 560, zoomed to 125%), and 103 px at 320 by 454 with
     nothing enlarged. The ordinary bag gets 133, 87, 128 and 139 px in those four cases.

### For the owner to decide

The worst is first.

1. **On a phone, the special bag often opens with no ring in sight.** Open
   `?country=3401&bag=special` at 390 by 800. The line says "Land on the dashed red ring", but the
   ring and the express's village are both off the screen, and nothing points toward them. At 390 by
   750, that was so in 43 of 200 countries. The button that shows the whole map is the way out, and
   it has no words, and isn't in the help.
2. **Pinching the map takes a stride.** At 390 by 750, spread two fingers on the map. The page
   zooms, and the first finger puts the boot down, wherever it is. README.md says that a press has to
   be a stride at once, but a pinch is what a player who can't find the ring is likely to try.
3. **A letter that was chosen on an earlier visit can lead the way into a fine.** Open
   `?country=1&bag=special`, choose Short Ganderby, take no stride, and reload. Show the way, and
   follow it perfectly. The round ends at 21, with a fine. README.md names this gap. But the round
   came back at 0 strides, and its line said only "Your round has been picked up again. 8 letters to
   go.", with no word of the express.
4. **A browser that's killed loses the latest strides, and a new best.** In country 1, press at 246,
   312, 42, 252, 60, 330, 66, 102, 180, 216, 30 and 54, two seconds apart. Two seconds after the last,
   kill the browser, and open it again. It says "Your round has been picked up again" at 3 strides,
   and the best of 12 is gone. Quitting it in the usual way loses nothing. This is how the browser's
   storage works, but README.md says that a round comes back as it was left, by any way of coming
   back.
5. **Space can throw away a finished round.** In country 1, click Start again, and play those twelve
   presses with Space. Press P before the report appears, wait two seconds, and press Escape and then
   Space. The focus has gone back to Start again, so the round and its map are gone for good. The
   best stays. Without the help, Space does nothing there.
6. **The gold on the boot's circle runs a degree too far.** In country 1, press at 246, and then at
   314. The middle of the heel's mark is on the gold, but nothing is delivered, though 313 delivers. The
   same goes for 46 and 45. The help says that the circle "turns gold wherever it would deliver".
