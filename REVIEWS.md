# Reviews

## 2027-01-08, of bc16b62
I found two small bugs, and nothing that breaks a rule of SPEC.md or a ticket's "must hold". The first question for the owner costs a gardener more than either bug.

### What I tried
- **On the page,** in Chromium with a software GPU, by mouse, keys and touch, in windows from 320 to 1,536 pixels wide: double presses, a held Enter, a drag that ends off the bed or under the help, putting back by Z, F8 and from under the help, a lost GPU, two tabs that compete for the twelfth Keep, a discard in the other tab, a reload, and comparing and replaying two sheets.
- **In tests that I didn't keep:** the narrowest and the widest wild bed each ran for an hour. Their 130 sheets added up at every age, and had no root in a stone. A wild bed that had 1,438 things pulled up and put straight back grew just as its untouched copy did.
- **Not tried:** a real GPU, or any other browser.

### Bugs, worst first
1. **A double press on a notice's button also uses the tool on the bed behind it, so "Put it back" can pull up another plant.**
   - Input: at 1280 by 720, in an empty bed, sow barley in the middle and a poppy 30 cm to its right. Let them grow for about 50 seconds, and pause. Zoom in a little, and pan until the poppy's shoot is in the top right corner, where "Put it back" will be. Pull up the barley, and double-click "Put it back", with 150 ms between the clicks.
   - Right answer: both plants are in the bed. Both clicks were aimed at the button, and putting back is to remove no other plant. A double click on Discard does count as one.
   - What it did: the barley came back and the poppy was pulled up. A like notice, "You pulled up the poppy.", took the first one's place, so the poppy is lost unless that's noticed within 20 seconds.
   - With no zoom: pause an empty bed, sow a poppy in the middle, press "New empty bed" and double-click "Bring it back". The bed comes back with two poppies.
2. **"Bring it back" does nothing, and its offer ends, if it's pressed while the GPU is lost.**
   - Input: sow two plants, and press "New empty bed". Have the browser take the GPU away (I destroyed its device), press "Bring it back" 0.4 seconds later, and wait for the picture to return.
   - Right answer: the bed is back, or is still offered, as a plant is when "Put it back" is pressed at such a time.
   - What it did: the empty bed stayed, with no offer and no notice. Starting yet another bed offered the old one again, but nothing says so.

### For the owner to decide
README.md or the ticket allows each of these, but each can cost a gardener something.
1. **Should a wild bed keep room for a plant that's offered back?** At 1536 by 730, leave a wild bed until it has ten living plants, as it does about 7% of the time in its first ten minutes. Pull up one that's growing. Within seven seconds the bed sows a tenth of its own, and Z then says "The bed is full, so it can't go back." That happened in all three tries, at normal speed and with nothing else pressed. In two, the offer ran out before there was room.
2. **Should a stone go back through roots that have only just entered its place?** In three wild beds, a minute after opening, I lifted each of their 84 stones in turn. 27 were refused after one second, 38 after three, and 45 after ten. So unless the bed is paused, the offer is often no use for a stone.
3. **Should a double press with Pull up count as one?** Where two plants' roots mingle, it takes both, and only the second can be put back.
4. **Should a wall that starts among roots just begin with a gap?** It gives "Roots are in the way. Try bare soil.", and the whole drag is dropped, though one that crosses roots goes on.

### What README.md called proved
- "A new bud starts with its parent's" finds is only tested. With buds that start with none, growth.stet's claims still prove, and two tests fail.
- "At least twice the sugar" is proved only against a tip that has found nothing but the plentiful supply, and ordinary soil has all three. With a pantry of 10,000 water and 30,000 of each mineral, tips that had found 3,000, 2,000 and 2,000, and 2,000, 3,000 and 2,000, got 5,742 and 4,257.
- No claim says that a growing tip's finds rise when it drinks, or that Keep ever saves a sheet. Both are tested.

README.md now says so.
