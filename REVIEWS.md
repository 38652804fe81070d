# Reviews

## 2027-01-09, a second review, of 7e40fdd

**Two small bugs, both in the page.** I found none in the world. The two questions of the first review, below, are still open. Times are the world's, from that day's sunset.

### Bugs, worst first

1. **A chimney's tooltip goes stale, and the button then does something else.**
   - **Input.** At 1,366 by 650, touch nothing until 188 s. Rest the mouse on the school's button, so that its tooltip says "Look inside the school chimney". Keep it on the button until 202 s, when the school is empty, and click. Tab and Enter do the same.
   - **Right answer.** The tooltip should by then say "Cap the school chimney". README.md says that a chimney's button does what it says, and the tooltip is the only place where a viewer can see what that is.
   - **What it did.** The tooltip still said "Look inside the school chimney", and the click capped the school. With that cap left on, the second evening's entry was "2,400 on the wing. Nobody got in."
   - It goes wrong the other way too. Rest the mouse on the same button as the page opens. The first birds are in after a few seconds, but the tooltip goes on saying "Cap the school chimney", and a click zooms in.
2. **`?` lists no keys in a narrow window.**
   - **Input.** With a mouse and keyboard, at 683 by 650, which is half of a laptop's screen, press `?`.
   - **Right answer.** The guide should list the keys. README.md says that `?` does, and gives no limit.
   - **What it did.** The guide had its four paragraphs and Close, and no keys. They work at that width, but the page names them nowhere else.

### For the owner to decide

1. **Should the toolbar's buttons move under a finger?** They shift as Back comes and goes, so a second tap does something else.
   - At 390 by 750, at 40 s, tap the middle of Follow twice, as if to pick another swift. The second tap sends the hawk. Hawk takes about three quarters of Follow's place from 320 to 412 pixels wide, and over half of it at 430, 568 and 700.
   - At 1,366 by 650, follow a swift at 165 s, and double-click Back. The second click starts a skip.
2. **Should a tap go through a card?** At 568 by 320, at about 160 s, tap the bottom edge of the entry's card, just above the chapel's cap. The chapel opens. At 1,366 by 650, a click on a followed swift's card goes to the sky behind it, and all 52 of mine ended the following.
3. **Should a hawk that's dragged during a pause come afterwards?** README.md says that during a pause "a hawk waits". Pause, press H and go on, and it comes. Pause, drag across the funnel, let go and go on, and none does.
4. **Should the log have more room in a very short window?** At 568 by 260, at 205 s, its table gets 22 pixels, which is about one line. It had at least 45 in every other window that I tried.

### What I tried

- **The page, in Chromium.** Tooltips by mouse and by keyboard, the guide opened during a drag, a touch that's cancelled, a phone turned during a drag, Caps Lock, the number pad, high contrast, and a crash of the GPU's process, after which the evening went on.
- **The panels,** in 46 windows from 320 to 3,440 pixels wide, on both sides of the widths at which the layout changes, in seven states each. None covered another or left the window. With the browser's text at 20 or 24 pixels, in ten windows, the only fault was that the figures ran off a 390-pixel window at 24.
- **A long visit.** In 120 evenings on one page there was no error, each had its entry, each entry added up to 2,400, and the heap stayed near 5 MB. The flock alone still roosts and leaves as usual on day 150,000.
- **Barely enough room.** With the mill and just one of the small chimneys opened at 0, 30, 60 or 90 s, the whole flock got in, in all of 80 runs.
- **A hawk held for 30 s** in each of 20 places, with every chimney open. It drove no swift into the ground or far from the town.
- **Not tried:** a real GPU, a real touch screen, a screen reader, or any other browser.

## 2027-01-09, of 89d125e

**No bug found.** Two things are left for the owner. Times are the world's, from that day's sunset.

### For the owner to decide

1. **Should the oven be this late when swifts slept in the bakery?** Open the bakery at 30 s of the first evening, and leave it. It fills, and at 180 s and 190 s its button says only "Open". In 12 runs the oven lit between 194 s and 200.2 s, so it burned for 10 to 16 s of its 35. The ticket has it due at 175 s, but also keeps fire from under a swift, and README.md gives the wait. Still, a viewer who opens every chimney gets less than half of the baking that was asked for.
2. **Should the camera go past the edge of the town to keep a followed swift in view?** Today it stops there, and the swift flies out of the window while its card goes on. README.md doesn't give this limit.
   - At 390 by 750, open the mill and cap the school at once. At 30 s, tap a swift at the left edge of the mill's funnel. At 36 s mine was out of the window, ring and all, and stayed so during a pause. In ordinary play, with the mill opened at 110 s, 84 swifts flew out of reach for over a second, and for up to 2.2 s. It's the same in a 4:3 window, and none did at 16:9.
   - At 1,366 by 650, touch nothing, and press Pause and Follow at 160 s, as for the ticket's case 6. The swift is at the very top of the window, with its ring cut off. In 48 tries at 16:9 from 152 s to 205 s, 7 of the swifts that Follow picked left the window, for up to 0.7 s.

### What I tried

- **The proved rules.** Four runs of six days each, with a viewer who acts at random, at every speed and in four shapes of window. At each frame I checked the counts, the footholds, the divers' gaps, caps, fires and the oven's hours. All held, every evening had its entry, and every chimney was empty at 210 s.
- **The close night.** Capping each chimney in time for its stove gave five good evenings in all of 70 runs, with frames from 4 to 66 ms on the school's night. The latest last bird was in at 149.6 s.
- **Flight.** None of 13,000 dives began below its mouth, with or without a hawk. A hawk that was sent from 20,000 places always kept above the roofs, and was gone within 9 s.
- **The page, in Chromium.** Enter held on a button, keys after the focused button has gone, keys with Ctrl or Alt, keys and Escape with the guide open, a drag that ends on a button, two mouse buttons at once, a pen, two fingers on one spot, and a huge turn of the wheel. I read the log after eight evenings, and looked at the morning's panels in six windows from 320 pixels wide.
- **Not tried:** a real GPU, a real touch screen, or any other browser.
