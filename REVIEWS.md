# Reviews

## 2027-01-08, of 8f69183

Two bugs, both in the scrolling. No wrong figure was found.

### What was tried

All of it was on the built page in Chromium, with phones and fingers emulated. No other browser, real phone or screen reader was tried.

- All 275 single nights and 60 drawn rounds of seasons, at every step of the time slider, against a new model written from README.md. The standings, rations and their marks, chart labels, number of tiles and season's table all agreed. The commentary was read, but not compared.
- Three games scrolled forward, back and in jumps, over 74 stops, and a season played by its buttons into a new one. The picture and words were always those seen before, or those of a fresh load.
- Damaged addresses, reloads, Back, printing, double clicks, swipes, the scrolling keys, the scroll bar, and Play at five pixel densities.
- Thirteen windows from 320 by 550 to 3440 by 600, with scroll bars and long calls. Everything fitted in the usual font.

### Bugs

1. **Turning the phone while away from the page gives away the result.**
   - Input: at 390 by 844, open `?pond=mirror&lily=real&heat=5` and go to 06:00, in the lock-in. Visit eight other pages in that tab, so that the browser no longer keeps this one in memory. Turn to 844 by 390, and go back to the game.
   - Right answer: 06:00, with the catches still hidden. README.md says that turning a phone leaves you at the same moment. It is 06:00 if the phone isn't turned, or after only one other page.
   - What it did: it came back at full time, with "Real Victoria win!", both times that it was tried.
2. **The scroll bar's arrows often don't take over from Play.**
   - Input: in a desktop window of 1300 by 900, open `?lily=real`, go to 00:00 and press Play. Click the arrow at either end of the scroll bar, holding it for a tenth of a second.
   - Right answer: Play stops, and the page moves that way. README.md says that the scroll bar takes over from Play.
   - What it did: Play went on after 10 of 12 clicks on the up arrow, and 6 of 12 on the down arrow. The same click moves the page 40 pixels when it's paused. A longer hold, or a click in the bar's track, does stop Play.

### For the owner to decide

- **Should a swipe that starts on a slider move it?** At 390 by 844, on `?pond=mirror&lily=real&heat=5`, swipe straight up from near the right end of the heat slider. The page scrolls into dusk, and the heat is now 9. A season's round does the same. At 00:00, a swipe down from the right end of the time slider jumps to the end of the last flight. Chromium's plain sliders do this too, but here it changes the pick or gives away the result.
- **Should "Leave the season" ask first, or be undone by Back?** One press in round 4 drops the three finished rounds. "Play a season" then starts at round 1, and Back doesn't return to it. Only the old address does.
- **Should a double click reach the next screen?** At 1280 by 800, in the report of `?pond=mirror&lily=real&heat=5`, a double click on "On to Cold Snap Reach" lands on the heat slider, which made the heat 7.
- **Must the page fit with larger text?** With the browser's font size at 20 and not 16, `?pond=gale&lily=sporting&heat=10` at 02:00 doesn't fit 320 by 550. The Points column is cut off, the standings scroll sideways, the caiman's line is lost, and the time slider is gone. With DejaVu Sans forced on the page, those standings are 17 pixels too wide even at 1280 by 720.
- **Should the ration warn of the cold?** In `?pond=gale&lily=real&heat=0`, yours is an unmarked 6.0 at 02:00, and a short 3.0 at take-off, and 4 of your 6 beetles ditch. That's as the ticket asks.

## 2027-01-08, second review, of 2b57479

One small bug, in high contrast. No wrong figure or name was found. The code is as the first review saw it, so its two bugs are still open, and weren't tried again.

### What was tried

This looked where the first review didn't. All of it was on the built page in Chromium, with phones, fingers and display settings emulated. No other browser, real phone or screen reader was tried.

- The commentary and the match report of all 275 single nights and all 1,221 rounds, against a new model written from README.md. The leaders, leads taken and kept, clues, splashes, winners, laurels, other heats, advice, banked tiles and champions, joint ones too, all agreed.
- Four games at every tenth of a beat. No tile went missing, and the clock never ran back.
- The signs and plates of the second night in 60 games, the most crowded among them, on a phone and a desktop. At no beat did anything cover their text.
- Each scrolling key during Play, with the focus on the button or on nothing. Slider drags that turn back or are cancelled, a key held down on the ponds, Back and Forward, links to a part of the page, and a reload just after going on.
- High contrast, reduced motion, pinch zoom, and the names that Chromium gives a screen reader.
- A processor slowed six times, where round 5 opened in about a second, and 30 rounds in a row, over which memory hardly grew.

### Bugs

1. **In high contrast, the report draws beetles that scored as ditched.**
   - Input: turn on a dark high-contrast theme (Chromium's `forced-colors: active`). At 1280 by 800, open `?pond=gale&lily=real&heat=8` and scroll to the match report.
   - Right answer: the key says "the hollow ones ditch", so heat 4's column has 8 solid blocks and 2 hollow ones, and each column's score can be read.
   - What it did: every block was hollow, except in the played column. Those that scored only had a brighter outline. The played column's score, 1, was black on navy, and could hardly be seen. On the opening screen, the chosen pond and lily also looked just like the other four.

### For the owner to decide

- **Should the opening screen take keys once its controls are out of sight?** README.md only rules that out from 18:00. At 1280 by 800, on `?pond=mirror&lily=real&heat=5`, click the heat slider at 7 and turn the wheel to 17:49, where it has scrolled away. Three presses of Down don't scroll, and make the heat 4 unseen. End then makes it 10. After a click on a lily, Down backs the next one.
- **Should Space stop Play just after "Scroll into dusk"?** README.md says that the scrolling keys all take over from Play. For the six seconds until 18:00, Space presses that button again, so Play goes on. After that it takes over.
- **Do the rustles disagree with the sag when they name one of its two rivals?** In `?lily=real&season=0-0-0-0`, the sag names Inter and Dynamo. At 02:00 the jacana has "75 rustles a minute from Inter! That's not what the sag said!" It happens in 120 rounds and no single night, and a test asks for it.
- **Is the picture's text too small in the smallest windows?** The plates are set at about 5 pixels at 320 by 550 and 550 by 320, and the account at about 6. At 390 by 844 they're 9 and 10.
