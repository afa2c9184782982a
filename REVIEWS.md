# Reviews

The bugs in both reviews below have since been fixed.

## 2027-01-08, of aea2061 (Carry on after a reload)

### What was tried

- **The built page, in Chromium, in real time:** carrying on after a reload, after Back, after the browser was killed, and after its files were cleared in mid-trip; double presses; keys in the open survey; three small phone windows; a second tab that reloads 60 times while the first plays; a playing tab that's frozen, 52 times; and storage that's slow, stuck or failing.
- **A long trip:** 51 minutes of play carries on in 2 s, or 8 s with the processor slowed four times.
- **The rules, in tests that aren't committed:** the way to all 200 cellars, with four kinds of steering; each onward key at all 163 corners, both ways up; and over two minutes of clumsy keys in each cave. Those trips came back from their files with the same trail, survey and bag, and all backed out to the entrance. None was told to roll over away from a corner.

### Bugs, worst first

The first two need a fault in the browser's storage, which I had to provoke. The third needs only the keys.

**1. After one failed read, Go underground replaces the kept trip without asking.**
- Input: in cave 7, hold Right for five seconds and wait two. Open `?cave=8`. Make the next read fail, just once, by running this in the console, and press Go underground.

      const get = IDBObjectStore.prototype.get;
      IDBObjectStore.prototype.get = function () {
        IDBObjectStore.prototype.get = get;
        throw new DOMException("Connection lost", "UnknownError");
      };

- Right answer: a question before the trip in cave 7 is lost. The ticket and README.md say that going underground in another cave "asks first". Even a trip that can't be read is owed a message.
- What it did: she set out in cave 8 with no question and no message. Cave 7 then offered Go underground, and its trip, which was sound, was gone.

**2. If storage stops answering in mid-trip, nothing more is kept, and nothing is said.**
- Input: in cave 1, hold Right for a second and wait two. Then hold up storage by running this in another tab of the same site, at an address that isn't the game's.

      indexedDB.open("stet-files/").onsuccess = (event) => {
        const files = event.target.result.transaction("files", "readwrite").objectStore("files");
        (function again() { if (!window.done) files.count().onsuccess = again; })();
      };

  Crawl through the Letterbox to Pancake Parlor, and wait 30 seconds. Close the game's tab, set `done = true` in the other, open the game, and carry on.
- Right answer: "This browser won't keep the trip", once. The ticket says that at most two seconds may be lost, and "If the browser won't keep the trip, say so once".
- What it did: it showed no message in 44 seconds of play, and all 44 were lost. She carried on in the Doormat, 2.9 m east, and not at 8.5 m.

**3. A corner can still hold her the wrong way up with no tip to roll.**
- Input: in cave 36, hold Right for six seconds, and then Down for 8.1. She's at the Crankshaft's corner, 7.0 m east and 8.0 m down. Now hold Up and Right together. Down has to last from about 8.05 to 8.25 seconds.
- Right answer: the tip within three seconds, "however she's steered". It's being the wrong way up that holds her, since if she has rolled over beforehand, the same two keys take her from the same spot right round the corner.
- What it did: she lay still for the 20 seconds that the keys were held, with no tip of any kind.
- It isn't just this corner. With the rules alone, I crawled her to within 8 cm of each corner's tip, and held the key that points 30° inside the way out. At 35 of the 163 corners, she went through the right way up, and lay still for ten seconds with no tip the wrong way up.

### For the owner to decide

README.md allows both of these, but each can cost a player a trip.

- **Should a slow browser count as having no kept trip?** With a trip kept in cave 7 and storage held up for 13 seconds, cave 7 offered Go underground. Pressing it asked nothing, and the new trip replaced the kept one once storage answered. After a hold-up of 7 seconds it did ask, though it went on offering Go underground in place of Carry on until that was declined.
- **Should one click in a forgotten tab replace the kept trip?** I left a trip open at cave 7's entrance, played cave 8 in another tab, and closed that. One click on the cave in the old tab, such as someone might make to bring its window forward, lost the trip in cave 8 without a word. That does follow the ticket's "the one played last".

## 2027-01-08, of fddce27 (a second look at the same code)

This looked where the review above didn't. That review's bugs are still open, and aren't repeated.

### What was tried

- **The built page, in Chromium, in real time:** keys in a cellar with the survey or a question open; Space after a click on each button; eleven odd addresses; a phone on its side, in dark mode; eight minutes of random keys, mouse, three fingers and resizing, after which nothing stayed held; Carry on and Go home 30 times, which left no file behind; whole trips with storage refused or silent; and the clock put back.
- **The rules, in tests that aren't committed:** every cellar, dead end and slot of all fifty caves by the arrow keys alone, doing what the tips say. She never stuck, lost her bag or left a gap in the survey. Straight squeezes of 24 to 27 cm, at four slopes, both ways up and steered up to 45° off, all gave the tip to breathe out. Once her breath had run out in one, no mix of crawling, breathing and rolling took her farther.

### Bugs, worst first

Neither comes from play alone. I had to provoke the fault in storage, and to fake the change of clock.

**1. While storage is silent, Go home does nothing. If storage answers later, it ends whatever trip she's on by then.**
- Input: in cave 1, come up in Mrs. Pickering's cellar, and wait for the card. Hold up storage from another tab, with the script in bug 2 of the review above. Press Go home and End the trip, and wait 15 seconds. Then press Read the survey, Start over and Tear it up, and hold Right for eight seconds. Set `done = true` in the other tab.
- Right answer: the first screen, once End the trip is pressed. The ticket says "If the browser won't keep the trip, say so once, and play on". And the new trip should go on, since README.md says that Go home ends a trip only after a yes, and that yes was about the old one.
- What it did: she stayed in the cellar, with no message. When storage answered, the first screen came up unasked while she was at the Letterbox on her new trip. Carry on then had her back at the entrance.
- A browser that's silent from the start, which README.md says was tried by hand, never gets home. With `IDBFactory.prototype.open = () => new EventTarget()` run before the page loads, she can set out and reach the cellar. But a minute after End the trip she was still there, and pressing Go home again didn't even ask. Only loading the page again leads to another cave.

**2. After the device's clock is put back, a tab that's only been left open replaces the trip that's being played.**
- Input: in cave 7, hold Right for two seconds, wait two, and leave that tab open. Open `?cave=8` in another. Put the clock back an hour, by running this in both consoles.

      const now = Date.now; Date.now = () => now() - 3600000;

  In cave 8, press Go underground and End that trip, hold Right for five seconds, wait three, and reload.
- Right answer: Carry on in cave 8, as there is if the clock is left alone. The ticket keeps "the one played last, in any tab", and README.md says that leaving a tab open doesn't count as playing.
- What it did: cave 8 offered Go underground, and its trip was gone with no message. Cave 7 offered Carry on, for the trip that had been ended, though its tab was hidden and untouched. Putting the clock back one minute did the same.

### For the owner to decide

- **Should the notice of a failed save cover the arrival card's buttons?** In a browser that refuses storage, at 900 by 600, "Your changes couldn't be saved on this device" lies over all three as she surfaces, and a click on Go home lands on the notice. They work once it's dismissed.
