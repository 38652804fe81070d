# Reviews

## 2027-01-09, of 89d125e

**No bug found.** Two things are left for the owner. Times are the world's, from that day's sunset.

### For the owner to decide

1. **Should the oven be this late when swifts slept in the bakery?** Open the bakery at 30 s of the first evening, and leave it. It fills, and at 180 s and 190 s its button says only "Open". In 12 runs the oven lit between 194 s and 200.2 s, so it burned for 10 to 16 s of its 35. The ticket has it due at 175 s, but also keeps fire from under a swift, and README.md gives the wait. Still, a viewer who opens every chimney gets less than half of the baking that was asked for.
2. **Should the camera go past the edge of the town to keep a followed swift in view?** Today it stops there, and the swift flies out of the window while its card goes on. README.md doesn't give this limit.
   - At 390 by 750, open the mill and cap the school at once. At 30 s, tap a swift at the left edge of the mill's funnel. At 36 s mine was out of the window, ring and all, and stayed so during a pause. In ordinary play, with the mill opened at 110 s, 84 swifts flew out of reach for over a second, and for up to 2.2 s. It's the same in a 4:3 window, and none did at 16:9.
   - At 1,366 by 650, touch nothing, and press Pause and Follow at 160 s, as for the ticket's case 6. The swift is at the very top of the window, with its ring cut off. In 48 tries at 16:9 from 152 s to 205 s, 7 of the swifts that Follow picked left the window, for up to 0.7 s.

### What I tried

- **The proved rules.** Four runs of six days each, with a viewer who acts at random, at every speed and in four shapes of window. At each frame I checked the counts, the footholds, the divers' gaps, caps, fires and the oven's hours. All held, every evening had its entry, and every chimney was empty at 210 s.
- **The close night.** Capping each chimney in time for its stove gave five good evenings in all of 70 runs, with frames from 4 to 66 ms on the school's night. The latest last bird was in at 149.6 s.
- **Flight.** None of 13,000 dives began below its mouth, with or without a hawk. A hawk that was sent from 20,000 places always kept above the roofs, and was gone within 9 s.
- **The page, in Chromium.** Enter held on a button, keys after the focused button has gone, keys with Ctrl or Alt, keys and Escape with the guide open, a drag that ends on a button, two mouse buttons at once, a pen, two fingers on one spot, and a huge turn of the wheel. I read the log after eight evenings, and looked at the morning's panels in six windows from 320 pixels wide.
- **Not tried:** a real GPU, a real touch screen, or any other browser.
