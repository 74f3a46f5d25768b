# Roots Behind Glass

A slice of soil behind glass, where rival root systems search for water, nitrogen and phosphorus. Each plant earns sugar from whichever of the three it has least of, and divides that among its root tips by what they've lately found. A tip sparks as it spends, a living root takes the color of what it carries, and an abandoned one darkens in place. In a few minutes a plant flowers and goes to seed. Its tips then taste the soil without drinking, so its last sugar still goes where they find most, but feeding can't save it. It dies, and its roots rot away a minute or two later. Left alone, the bed sows itself, showers pass, and new seams well up.

    stet run     # serves it at http://127.0.0.1:8080, for a browser that has WebGPU
    stet prove   # proves the claims
    stet test    # runs the tests. Those that open the page need Chromium, and take minutes

## What you can do
- **Sow** a poppy, barley or a cornflower. Each searches in its own way.
- **Bury** water or a mineral by pressing, holding or dragging.
- **Read the tags.** Each living plant whose seed is in view has one, tied to the foot of its stem by a string. It says what the plant needs, or that it's sprouting or has gone to seed. Words go beside or over their own stem, and keep clear of every other, living or dead. If there's no room for that, or the window is a phone's, the tag is just an icon, as near its stem as the other tags allow. The tag of the plant whose figures are shown is filled in, and has a white rim too if you've singled it out.
- **Read the figures** of the plant that you've singled out, or else of the oldest that's still growing. If every living plant has gone to seed, they're the oldest of those. The oldest is the one that was sown first.
- **Lay stones,** or drag a wall. A stone never cuts a root, so it shrinks to fit or is refused, and a wall has a gap there. A press on a stone lays nothing. Where a drag starts on stones or crosses them, even its own, it only closes the gaps along its way, so tracing a wall again adds none.
- **Pull up** a stone, or the plant whose root or leaf is nearest, within 3 cm. You can put it back.
- **Look** closer. The wheel zooms, and with the Look tool you can drag and pinch. Press a tag, or Look at a root, to single out that plant and read its accounts.
- Pause, fast forward, or start again with a wild bed or an empty one. The last bed that you worked in is set aside, and a notice offers it back. That says whether it's the one that you've just left. If you ask for it while the browser has lost its GPU, the offer stays, and has its 20 seconds afresh when the picture returns.
- **A double press** on a button that goes away counts once. For half a second, a click or a tap in its place does nothing to what was behind it. The same goes within 24 pixels of a press beside the help. A press elsewhere in between ends that for everything but the bed.
- **Turn a phone sideways.** In any window that's wider than it's tall, from 568 by 320 up, the bed has at least 60% of the height. The title and the tool's hint give way if they must, and a sheet's label and key scroll.
- **Ask for help** by its button or "?". It always opens at its heading and first paragraph, in any window from 320 by 568 or 568 by 320 up. Where notices would cover it, it goes below them, and they scroll if they'd leave it too little room. The wheel, a swipe or the arrows scroll it, and Tab reaches Close. Escape or a press beside it closes it too, and the tools' keys do nothing meanwhile. Opening it ends any drag.
- With a keyboard, Tab to the bed. The arrows move a ring, which pans at the edges. Enter presses there, or drags while it's held, and +, - and 0 zoom.

## Putting back
When Pull up takes a plant or a stone, a notice names it and offers "Put it back". Z does the same.
- **The offer** is of the last thing that you pulled up, and lasts 20 seconds by the clock, at any speed. It waits while the herbarium is open, and then has the time that it had left. It ends when the thing goes back, or you start a new bed or bring one back. Dismissing the notice only hides it, and Z still works.
- **The thing goes back** just where it was, and as it was. A living plant carries on, and a dead one goes on rotting. The rest of the bed isn't wound back. While a living plant is offered, a wild bed's own seeds keep clear of its place, and leave it one of the ten. Yours can still fill the bed.
- **It's refused,** with a notice that says why, if a root would pass through a stone, or the bed already has 200 stones for a stone or ten living plants for a living one. So is a living plant whose seed would be too close to another's to be sown there. The offer stands for the rest of its time.
- **The sheet that the pull made stays.** The plant gets another when its life ends, which runs from sowing and leaves out its time out of the bed.

## The herbarium
The Herbarium button, or H, opens it. The bed waits meanwhile, and Escape goes back to it from any sheet.
- **A plant gets a sheet** when it dies or is pulled up alive, unless it has no root. Make a sheet, beside the figures, makes one of the plant that they're for. A dead plant's sheet ends at its death, whenever it's made.
- **A sheet** has the plant's roots, each in the ink of its state on the turn when it was laid, which is what its tag said after that turn. Depth is measured from the surface. A stone is outlined if it lay within the roots' outline, or within about a centimeter of it.
- **Look** closer by the wheel, a pinch or the buttons, and drag to pan. With the picture focused, the arrows pan, and +, - and 0 zoom.
- **Replay** a life with the slider, which goes by seconds, or with Play, which takes 15 of them.
- **Compare** two sheets by pressing Compare under one and then choosing the other. They share a scale and an age, and the shorter life holds at its end. The upper band is the left sheet's.
- **The collection** holds the 12 newest loose sheets, and up to 12 that you Keep. Only those outlast a reload. They're shared between tabs, and only Discard removes one. A sheet stays loose if the browser can't save it. A saved one that's damaged is left out with a notice.

## Limits
- Only kept sheets outlast a reload, and only the last pull can be undone.
- A kept sheet can't be made loose again. If two tabs take the last place at the same moment, there are 13, and none is dropped.
- A saved sheet that can't be read stays in the browser's storage, in case a later try can read it, so its notice comes on each visit.
- Kept sheets are checked as the page opens. The greatest, among 200 stones, holds it up for nearly half a second.
- Pulling up the greatest plant and putting it back among 200 stones holds the page up for nearly a second in all.
- Stones stop only roots, so water and nitrogen seep through a wall.
- Stones go by a root's middle, so up to 4 mm of a thick root can be drawn behind one.
- A bed holds ten living plants and 200 stones. A full one that's kept saturated may slow the page.
- Roots soon take a lifted stone's place in a running bed, and then it can't go back.
- Each press with Pull up takes something if there's anything in reach, even in a double press.
- Only clicks and taps make a double press. If closing the help gives the focus back to the bed, another Enter presses there, though a held one doesn't.
- A wall can't start among roots, and may have a gap, with no notice, within about 15 mm of one.
- Any press with a tool other than Look counts as working in a bed, even one that takes nothing. The exception is one that's refused with a notice.
- If the browser's graphics crash, the herbarium may need opening again to show its pictures.

## The rules, and what's proved
These are proved for every bed that the program can make, apart from what's called only tested. Three gaps are shared:
- **Drawing is only tested.** The proofs reach the figures, shapes and places that the program works out, but not how those get onto the screen.
- **So are the controls and the clock:** what a press or a key sets off, which plant it picks, and that each plant gets six turns a second.
- **A root counts as a line with no thickness.** Where a thick one hugs a stone, their pictures can overlap, by up to 4 mm in the bed and a millimeter or so on a sheet.

A plant's *pantry* is the water and minerals that it has in hand. A tip's *finds* are what it has lately drunk or tasted, and its *vigor* is how strongly it draws on sugar, whatever it has found.

1. **Sugar earned equals sugar stored plus the cost of the roots laid.** What's stored includes the tips' savings, and abandoned roots still count. The page's figures are the plant's own, in units of one segment of root, and add up too.
2. **A plant earns from its scarcest supply, and in no other way.** Each turn it gets a sixteenth of what its pantry has of that one, rounded down. The pantry never fills up, and the supply on its tag is one that it has least of. Once it has gone to seed, it takes nothing more from the soil, and its pantry only runs down.
3. **A plant backs what it lacks.** Each turn it divides a quarter of its store among its tips, by their vigor and their finds. A find of its scarcest supply counts for more than as much of a more plentiful one. If it has over twice as much of that other, the scarce find gets at least twice the sugar. Those two are proved only for tips of equal vigor that have each found more than a trace of one supply, and nothing else. Most tips have found all three, and then the difference can be much smaller. Old finds fade on every turn, and new ones come only from the soil that the tip is in. That a growing tip remembers what it drinks, and that a bud starts with its parent's finds, are only tested.
4. **A dry tip is never favored over an otherwise equal wet one,** whether or not the plant is short of water. Here the wet tip is the one that has found more water, whatever soil it's in now.
   - The dry one never gets more sugar, and a step costs and tires both alike.
   - With the same luck, it's never kept when the wet one would be given up.
   - With the same luck, it never buds, near its end or on its old root, unless the wet one would bud at least as strongly.

   Each of those choices is proved by itself. Steering, where an old root buds again, and how tips fare over whole turns are only tested.
5. **Every root leads back to its seed,** with no gap or loop. Every tip is on its own plant's roots, and growing never moves or removes a root.
6. **No root passes through a stone,** at any point along it, whichever of the two came first. A press with Stone on a stone lays nothing.
7. **Seeping neither makes nor loses water or minerals,** though rain, drying and weathering do. Soil is never more than saturated.
8. **No index, sum or conversion in the program's own code can crash the page.** Fourteen counts that go by ones, such as the garden's steps, are checked as it runs instead, and each has room for at least 2^56. This doesn't cover Stet's libraries, the browser, running out of memory or a loop that never ends.
9. **Each living plant whose seed is in view gets a tag, and its words never cover the foot of another plant's stem,** living or dead. Tags never overlap, and stay between the window's sides if their icons fit. Finding which plants are alive and in view and where their stems stand is only tested. So are keeping clear of stems that lean, showing words when there's room, and keeping a tag by its own plant.
10. **At every age, a sheet has just the roots and the sugar that its plant had at that age, and nothing later changes it.** Each root is inked by the state of the turn that laid it. What's saved reads back as the same sheet, if the browser returns it unchanged. When a plant counts as sprouting or gone to seed is only tested, and so are a sheet's length, depth and spread.
11. **On every sheet, at every age, the sugar adds up, every root leads back to the seed, and none passes through a stone.** A saved sheet is checked for these each time that it's read.
12. **The bed makes one sheet when a plant with a root dies or is pulled up alive,** and none when any other is pulled up or rots away. Making a sheet by hand leaves the bed alone. That sheets reach the herbarium, and that it never changes how a bed grows, are only tested.
13. **The herbarium never loses a kept sheet to make room.** A new sheet pushes out only the oldest loose one, and only if there were 12. Keep saves nothing if it finds 12 kept, and only says "Kept" once the browser has saved the sheet. A saved sheet is only erased after you've said yes. It's only tested that Keep does save when there's room, that kept sheets come back after a reload, that the one erased is the one you were asked about, and that tabs agree.
14. **What's put back is just what was pulled up, in the same place, and it goes back once at most.** The bed's other plants and stones, and its water and minerals, stay as they were. It's refused only for the reasons under "Putting back", and then nothing in the bed changes. A new bed, or one that's brought back, has nothing to put back. Measuring how close two seeds are, leaving the herbarium alone, and the offer's 20 seconds are only tested.
15. **Pulling something up and putting it straight back leaves the bed as it was,** apart from the sheet that the pull made. It's never refused, unless two living plants were already too close. That sowing keeps them apart, and that the bed then grows just as it would have, are only tested.
16. **A wild bed's own sowing never keeps an offered plant from going back,** by filling the bed or by being too close. That it goes on sowing meanwhile, and takes the room once the offer ends, is only tested.
17. **A new bed never wipes out the last one that you worked in, and the notice says truly which is set aside:** the one that you've just left, or an earlier one. What counts as working in a bed, and bringing it back, are only tested.

## What's only tested
- A plant lays most of its roots where it has found what it lacks, gets round stones, buds again where an old root is watered, earns less beside rivals, reaches thousands of tips in good soil, and stops at a fixed size.
- A tip remembers what it drank, and passes it to its plant. Tasting tells it just as much. At any age, the tips that are in wet soil come to have the best finds of water.
- A thirsty plant that has gone to seed lays most of its last roots on the side that's soaked, earns just what it would have, and dies.
- A wet tip is steered just as a dry one is. Among 2,000 pairs of twins on a sprouting, thirsty or starving plant of each species, the dry ones don't last longer, go farther or bud more, beyond some room for luck. Nor does a root that ends in dry soil get more tips or sugar than its mirror image that ends in wet.
- A wild bed goes on for generations.
- A full bed grows to its limit, dies and rots away. That's the widest, with ten plants, 200 stones and soil that's kept saturated.
- A plant's picture has each of its segments on every turn, and each strand hangs from the seed or from one that shows whole. On the page, a seedling's root is followed pixel by pixel from its spark to its seed.
- A root is drawn alive just while it leads to a living tip.
- A stone is drawn inside the outline that stops the roots, and to within a tenth of its radius of it. On the page, four stones' edges are measured.
- A press picks the plant that's drawn under it.
- A wall that meets no roots is unbroken from one end of its drag to the other, whatever stones were there, while the bed has stones to spare. Making any stroke again adds no stone, and nor does going over a straight wall at any speed, either way, unless two stones there touch by under a tenth of a millimeter.
- Over five minutes of a wild bed, at any zoom, no tag with words touches another plant's stems as they're drawn. On the page, each tag's string ends at its own seed, just one is marked, and a poppy's follows it through its life.
- No tag, line or button hides another, in windows from 320 to 1,985 pixels wide.
- In 64 wide windows from 568 by 320 up, the bed has 60% of the height, every button, gauge and figure is in view, and every line of a label and its key can be scrolled to.
- In 24 windows from 320 by 568 and 568 by 320 up, each dialog opens at its beginning, and all of the help can be reached by the wheel, a swipe or the keys. In 11 windows, not even five notices hide its beginning or its end.
- By mouse or finger, a second press anywhere in the place of a button that has gone does nothing to the bed, the help or the herbarium. One that's elsewhere, or over half a second later, works.
- Opening, scrolling and closing the help never sows, pans or zooms, even with a double press beside it, and a drag goes no further once it's open.
- The offer of a bed outlasts a press while the GPU is lost, even for longer than its 20 seconds, and then works.
- A poppy that's left alone dies with the figures that it had before there was a herbarium, whether or not a sheet is made on the way.
- A sheet's roots are as deep as its ruler says, a stone's outline is its true size, and two sheets of one plant have the same pixels at the same age, even when zoomed.
- A plant of the greatest size has the same figures, band and pixels after a reload. A file is refused if a byte is changed or it's cut short. A full storage leaves a sheet loose. One that's refused altogether takes the same path, but isn't tested.
- The bed, its keys and the offer of the last bed all wait while the herbarium is open. That works by keyboard, and nothing hides its figures or slider in five windows from 320 by 568 up.
- A poppy that's put back dies with the figures that it would have had, and its sheets leave out its time out of the bed.
- The offer lasts 20 seconds while the bed is paused or hurried, the pointer is on it or the tab is hidden, and it waits for the herbarium. At 320 by 568 it hides no tool.
- Which plant's figures are shown. It's proved that some plant's are, while any is alive.
- The tools, by pointer and by key, pinching, bringing a bed back, and all else that the page shows. site/src/app.tests reads its text, and looks in its picture for soil, supplies, stones, seeds, living and darkened roots, sparks, shoots, flowers, rain and night.

The page has only been run on a software GPU.

## The code
It's all in site/src.
- rules/ has the bed and its plants. Sugar and places are in whole numbers: start with plant.stet and sharing.stet, and go on to roots.stet, stone.stet and bed.stet. growth.stet and steering.stet decide how roots behave, and can only act through those. fairness.stet proves that growth's choices don't favor a dry tip.
- garden.stet makes time pass, and tools.stet is the gardener's hand.
- herbarium/ has the collection, saves it and draws its sheets. What's on a sheet is in rules/diary.stet and rules/sheet.stet. saved/, at the project's top, records a saved sheet's layout, so run `stet accept` after changing one of its types.
- scene/ draws the bed. There are no images, since each shape is cut out by a shader.
- page/ and app.stet have the controls and the frame loop. A new canvas or dialog has to pass its presses to page/double_press.stet.

The page uses Stet's look, icons, dialog, toasts, tooltips, shortcuts and gestures. Of extra/zoomable it uses the rules and the buttons but not the view, which would enlarge a canvas's pixels and take the drags that the tools need. The session times the offer to put something back, since a toast's own time stops under the pointer. Putting back isn't by extra/undo, which would wind the whole bed back. Two sheets aren't in extra/panes, since they have to stay the same size. Sheets are drawn with a canvas's pen, so kept ones open without a GPU. They're saved as files and not by storage.records, since Keep has to wait for each one's own answer. The tags aren't widgets/floating's panels, since each of those is placed without regard to the others.
