# Reviews

## 2027-01-08, of bc16b62
I found two small bugs, and nothing that breaks a rule of SPEC.md or a ticket's "must hold". The first question for the owner costs a gardener more than either bug.

### What I tried
- **On the page,** in Chromium with a software GPU, by mouse, keys and touch, in windows from 320 to 1,536 pixels wide: double presses, a held Enter, a drag that ends off the bed or under the help, putting back by Z, F8 and from under the help, a lost GPU, two tabs that compete for the twelfth Keep, a discard in the other tab, a reload, and comparing and replaying two sheets.
- **In tests that I didn't keep:** the narrowest and the widest wild bed each ran for an hour. Their 130 sheets added up at every age, and had no root in a stone. A wild bed that had 1,438 things pulled up and put straight back grew just as its untouched copy did.
- **Not tried:** a real GPU, or any other browser.

### Bugs, worst first
1. **A double press on a notice's button also uses the tool on the bed behind it, so "Put it back" can pull up another plant.**
   - Input: at 1280 by 720, in an empty bed, sow barley in the middle and a poppy 30 cm to its right. Let them grow for about 50 seconds, and pause. Zoom in a little, and pan until the poppy's shoot is in the top right corner, where "Put it back" will be. Pull up the barley, and double-click "Put it back", with 150 ms between the clicks.
   - Right answer: both plants are in the bed. Both clicks were aimed at the button, and putting back is to remove no other plant. A double click on Discard does count as one.
   - What it did: the barley came back and the poppy was pulled up. A like notice, "You pulled up the poppy.", took the first one's place, so the poppy is lost unless that's noticed within 20 seconds.
   - With no zoom: pause an empty bed, sow a poppy in the middle, press "New empty bed" and double-click "Bring it back". The bed comes back with two poppies.
2. **"Bring it back" does nothing, and its offer ends, if it's pressed while the GPU is lost.**
   - Input: sow two plants, and press "New empty bed". Have the browser take the GPU away (I destroyed its device), press "Bring it back" 0.4 seconds later, and wait for the picture to return.
   - Right answer: the bed is back, or is still offered, as a plant is when "Put it back" is pressed at such a time.
   - What it did: the empty bed stayed, with no offer and no notice. Starting yet another bed offered the old one again, but nothing says so.

### For the owner to decide
README.md or the ticket allows each of these, but each can cost a gardener something.
1. **Should a wild bed keep room for a plant that's offered back?** At 1536 by 730, leave a wild bed until it has ten living plants, as it does about 7% of the time in its first ten minutes. Pull up one that's growing. Within seven seconds the bed sows a tenth of its own, and Z then says "The bed is full, so it can't go back." That happened in all three tries, at normal speed and with nothing else pressed. In two, the offer ran out before there was room.
2. **Should a stone go back through roots that have only just entered its place?** In three wild beds, a minute after opening, I lifted each of their 84 stones in turn. 27 were refused after one second, 38 after three, and 45 after ten. So unless the bed is paused, the offer is often no use for a stone.
3. **Should a double press with Pull up count as one?** Where two plants' roots mingle, it takes both, and only the second can be put back.
4. **Should a wall that starts among roots just begin with a gap?** It gives "Roots are in the way. Try bare soil.", and the whole drag is dropped, though one that crosses roots goes on.

### What README.md called proved
- "A new bud starts with its parent's" finds is only tested. With buds that start with none, growth.stet's claims still prove, and two tests fail.
- "At least twice the sugar" is proved only against a tip that has found nothing but the plentiful supply, and ordinary soil has all three. With a pantry of 10,000 water and 30,000 of each mineral, tips that had found 3,000, 2,000 and 2,000, and 2,000, 3,000 and 2,000, got 5,742 and 4,257.
- No claim says that a growing tip's finds rise when it drinks, or that Keep ever saves a sheet. Both are tested.

README.md now says so.

## 2027-01-08, of a11b205
This is the same code as above, so that review's bugs and questions still stand. I looked where it hadn't, and found three small bugs. None breaks a rule of SPEC.md or loses a kept sheet.

### What I tried
- **The browser's real storage:** blocked, over its quota, and cleared while the page was open. Of four kept sheets, I also cut one's file short and deleted another's, and restarted the browser. Each failed Keep or damaged sheet gave its notice, and the other sheets were still there.
- **On the page,** in Chromium with a software GPU: phones held sideways, the herbarium by keyboard, Caps Lock, double presses on the dialogs' buttons, leaving the page and going Back, a crash of the browser's GPU process, and the figures of a plant with 42,000 segments in nine widths of window. Five minutes of fast forward, with the herbarium opened 48 times, showed no leak.
- **In tests that I didn't keep:** 16 sessions of 2,500 random orders each, among them drags past the bed's edges, putting back and changing beds. None hung or panicked, living seeds stayed 24 mm apart, and all 588 sheets read back as they were saved. I also dragged 210 walls just under growing roots.
- **Not tried:** a real GPU, a real phone, or any other browser.

### Bugs, worst first
1. **On a phone held sideways, the top of a sheet's label is cut off, and can't be scrolled to.**
   - Input: in a window of 844 by 390, press "Make a sheet", open the herbarium, and open that sheet by itself.
   - Right answer: all of the label can be read. The herbarium's ticket has a sheet give its species, how its life ended, its age and its sugar. Two sheets that are compared in as short a window do scroll.
   - What it did: the label began at "Age 70.3 s", without "Poppy" or "Still living at 70.3 s", and a swipe moved nothing. It's the same at 667 by 375 and 1280 by 400. At 800 by 360 the age is gone too, at 844 by 340 the sugar earned, and at 568 by 320 the sugar stored. It's whole at 932 by 430.
2. **A double click on "Back to the bed", or on the help's Close, also uses the tool on the bed.** This is like the first bug above, but these buttons aren't in a notice, so mending only that one would leave it.
   - Input: at 1280 by 720, pause an empty bed and sow a poppy in the middle. Press H, and double-click "Back to the bed".
   - Right answer: the bed is as it was left, with one poppy. Both clicks were aimed at the button.
   - What it did: a second poppy was sown at the right side.
   - With Pull up: at 1080 by 1500, sow a poppy 700 pixels from the window's left, and let it grow for about 100 seconds. Choose Pull up, open the help, and double-click Close, with 160 ms between the clicks. The poppy was pulled up. At 1280 by 720, Close is over the sill, and nothing happened.
3. **Sheets go blank if the browser loses its GPU while the herbarium is open.**
   - Input: in a Chromium that draws canvases on the GPU (`--ignore-gpu-blocklist --enable-gpu-rasterization`), make a sheet and open it, or stay at the collection. Crash the GPU's process (I used DevTools' `Browser.crashGpuProcess`), and wait ten seconds.
   - Right answer: the roots are drawn again, as the bed is. README.md says that sheets need no GPU.
   - What it did: the open sheet kept its ruler and figures, but had no roots, and no notice. In the collection every small picture was bare paper, and still was after I'd opened a sheet and come back. Closing the herbarium and opening it again drew them. Nothing was lost.

### For the owner to decide
README.md allows each of these, but each can cost a gardener something.
1. **Should a press that does nothing count as working in a bed?** Sow barley, and press "New empty bed". Press once on bare soil with Pull up, which takes nothing, and press "New empty bed" again. "Bring it back" now gives the untouched bed, and the barley's is gone for good.
2. **Should "Your bed has been set aside." be said of a bed that's been thrown away?** Sow barley, press "New wild bed" and dismiss the notice. Watch the wild bed, single out a plant and make its sheet, and then press "New empty bed". The notice comes, but "Bring it back" gives the barley's bed, and the wild one is gone.
3. **Should a wall say when it has left a gap?** I dragged level walls under the deepest root of plants that were 20 seconds old, so that none crossed a root. At 5 mm under it, 27 of 30 had a gap, and roots got through 26 within a minute. At 10 mm one did, and from 15 mm none did. There's no notice, and at 1280 by 720, 5 mm is three pixels. An earlier ticket has "A wall dragged where there are no roots is unbroken".
