# Reviews

## 2027-01-09, of f84b37f

**No bug was found.** Six things are listed below for the owner to decide.

### What was tried

In Chromium, on the built page, mostly with the frames driven by hand:

- The ticket's cases 1 and 3 to 8.
- About 4,500 random moves in 125 rounds, in both bags, among choices by hand, hints, reloads and
  switches of bag. A separate model read the drawing, and agreed on every stride, delivery, score,
  fine, chosen letter, "The express is late" and total of the legs.
- Two tabs, storage that's full or forbidden, a page that Back thaws (in a marsh, and after another
  tab set a best), midnight, three other locales, and odd links.
- Keys while the help is open, double clicks, seven small screens in dark mode, the saved map, and a
  kept round of 6,012 strides, which opens in under two seconds.
- The drawn shores against the boot's circle at 72,000 points. They differ by a twentieth of a
  league at most.

With the rules alone, in 5,531 countries, which include 1 to 3,400 and every day of 2027:

- Each is generated in under a quarter of a second, natively. README.md's count of those with no
  reply is right. Par matched a search of every order, in both bags, in one country of every twenty.
- Following the way through the special bag on time, 50 ms early or 50 ms late by the game's clock
  always ended, with no fine, splash or marsh.

### For the owner to decide

README.md allows or leaves open each of these, but each could cost a player. The worst is first.

1. **Presses that are 50 ms early by a real clock can still bring a fine.** Open
   `?country=58&bag=special` at 60 frames a second, and show the way. Press 50 ms before the boot
   first points along each hint. The boot comes down at 0, 102, 309, 111, 206, 351, 266 and 56, up
   to 6 degrees off, and the express that's due by 4 arrives on the eighth stride, with a fine.
   Country 187 is fined too, and 336 splashes. With the rules alone, 10 of countries 1 to 1,000 gave
   that player a fine, a splash or a marsh. Rule 6 in README.md says that an early press has up to a
   frame less room, but the ticket's "Must hold" and the help both promise a plain 50 ms.
2. **An idle tab can wipe out a round with one key.** Open `?country=1` in two tabs. In the first,
   press at 246, 312, 42, 252, 60, 330, 66, 102, 180, 216 and 30. In the second, press →. Reload the
   first, and it says "Your round has been picked up again" at 0 strides. The eleven are gone for
   good. README.md says that the last change wins, and choosing a letter counts as a change.
3. **With storage full, a round is lost with no warning.** In country 1, take four strides, fill the
   site's storage, and take four more. Nothing is said, and a reload starts at 0. A best that can't
   be stored does get a notice.
4. **A reload after midnight leaves yesterday's round behind.** Open the page with no `?country`,
   take a stride, and reload once the date has changed. It opens the new day's country, and nothing
   on the page leads back. The round is still kept, but only for a player who knows to type
   yesterday's date as the country, as in `?country=20270109`.
5. **A double tap on a button can take a stride.** At 360 by 640, tap "Back to the map" in the help
   twice, 200 ms apart. The second tap puts the boot down, wherever it is. At 1280 by 800, a double
   click on the report's "Another country" likewise starts the new round at 1.
6. **While the way is shown, a delivery doesn't bring the choice back to the express.** In country
   1's special bag, choose Great Kettleford, show the way, and press at 276 and 300, which delivers
   to Less Puddlethorpe. Great Kettleford stays chosen, though the express has two strides left.
   With the way hidden, the express is chosen. README.md decided this, but the ticket says that the
   express is chosen "after another letter's delivery", with no exception.
