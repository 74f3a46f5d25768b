# Roots Behind Glass

A slice of soil behind glass, where rival root systems search for water, nitrogen and phosphorus. Each plant earns sugar from whichever of the three it has least of, and divides that among its root tips by what they've lately found. A tip sparks as it spends, a living root takes the color of what it carries, and an abandoned one darkens in place. In a few minutes a plant flowers and goes to seed. Its tips then taste the soil without drinking, so its last sugar still goes where they find most, but feeding can't save it. It dies, and its roots rot away a minute or two later. Left alone, the bed sows itself, showers pass, and new seams well up.

    stet run     # serves it at http://127.0.0.1:8080, for a browser that has WebGPU
    stet prove   # proves the claims
    stet test    # runs the tests. Those that open the page need Chromium, and take minutes

## What you can do
- **Sow** a poppy, barley or a cornflower. Each searches in its own way.
- **Bury** water or a mineral by pressing, holding or dragging.
- **Read the tags.** Each living plant whose seed is in view has one, tied to the foot of its stem by a string. It says what the plant needs, or that it's sprouting or has gone to seed. Words go beside or over their own stem, and keep clear of every other, living or dead. If there's no room for that, or the window is a phone's, the tag is just an icon, as near its stem as the other tags allow. The tag of the plant whose figures are shown is filled in, and has a white rim too if you've singled it out.
- **Read the figures** of the plant that you've singled out, or else of the oldest that's still growing. If every living plant has gone to seed, they're the oldest of those. The oldest is the one that was sown first.
- **Lay stones,** or drag a wall. A stone never cuts a root, so it shrinks to fit or is refused, and a wall has a gap there. A press on a stone lays nothing. Where a drag starts on stones or crosses them, even its own, it only closes the gaps along its way, so tracing a wall again adds none.
- **Pull up** a stone, or the plant whose root or leaf is nearest, within 3 cm. You can put it back.
- **Look** closer. The wheel zooms, and with the Look tool you can drag and pinch. Press a tag, or Look at a root, to single out that plant and read its accounts.
- Pause, fast forward, or start again with a wild bed or an empty one. If you'd worked in the last bed, a notice offers it back.
- With a keyboard, Tab to the bed. The arrows move a ring, which pans at the edges. Enter presses there, or drags while it's held, and +, - and 0 zoom.

## Putting back
When Pull up takes a plant or a stone, a notice names it and offers "Put it back". Z does the same.
- **The offer** is of the last thing that you pulled up, and lasts 20 seconds by the clock, at any speed. It waits while the herbarium is open, and then has the time that it had left. It ends when the thing goes back, or you start a new bed or bring one back. Dismissing the notice only hides it, and Z still works.
- **The thing goes back** just where it was, and as it was. A living plant carries on, and a dead one goes on rotting. The rest of the bed isn't wound back. While a living plant is offered, a wild bed's own seeds keep clear of its place.
- **It's refused,** with a notice that says why, if a root would pass through a stone, or the bed already has 200 stones for a stone or ten living plants for a living one. So is a living plant whose seed would be too close to another's to be sown there. The offer stands for the rest of its time.
- **The sheet that the pull made stays.** The plant gets another when its life ends, which runs from sowing and leaves out its time out of the bed.

## The herbarium
The Herbarium button, or H, opens it. The bed waits meanwhile, and Escape goes back to it from any sheet.
- **A plant gets a sheet** when it dies or is pulled up alive, unless it has no root. Make a sheet, beside the figures, makes one of the plant that they're for. A dead plant's sheet ends at its death, whenever it's made.
- **A sheet** has the plant's roots, each in the ink of its state on the turn when it was laid, which is what its tag said after that turn. Depth is measured from the surface. A stone is outlined if it lay within the roots' outline, or within about a centimeter of it.
- **Look** closer by the wheel, a pinch or the buttons, and drag to pan. With the picture focused, the arrows pan, and +, - and 0 zoom.
- **Replay** a life with the slider, which goes by seconds, or with Play, which takes 15 of them.
- **Compare** two sheets by pressing Compare under one and then choosing the other. They share a scale and an age, and the shorter life holds at its end. The upper band is the left sheet's.
- **The collection** holds the 12 newest loose sheets, and up to 12 that you Keep. Only those outlast a reload. They're shared between tabs, and only Discard removes one. A sheet stays loose if the browser can't save it. A saved one that's damaged is left out with a notice.

## Limits
- Only kept sheets outlast a reload, and only the last pull can be undone.
- A kept sheet can't be made loose again. If two tabs take the last place at the same moment, there are 13, and none is dropped.
- A saved sheet that can't be read stays in the browser's storage, in case a later try can read it, so its notice comes on each visit.
- Kept sheets are checked as the page opens. The greatest, among 200 stones, holds it up for nearly half a second.
- Pulling up the greatest plant and putting it back among 200 stones holds the page up for nearly a second in all.
- Stones stop only roots, so water and nitrogen seep through a wall.
- Stones go by a root's middle, so up to 4 mm of a thick root can be drawn behind one.
- A bed holds ten living plants and 200 stones. A full one that's kept saturated may slow the page.

## The rules, and what's proved
These are proved for every bed that the program can make.

1. **Sugar earned equals sugar stored plus the cost of the roots laid.** What's stored includes the tips' savings, and abandoned roots still count. The figures that are worked out for the page are the plant's own, rounded to one unit for each segment of root, and add up too.
2. **A plant earns from its scarcest supply.** Once a turn it gets a sixteenth of what it holds of that one, rounded down, and it earns in no other way. Once it has gone to seed, its turns take nothing from the soil and add nothing to its pantry. Its pantry never fills up, which would hide what it lacks. The supply that's worked out for its tag is one that it has least of.
3. **A plant backs what it lacks.** Once a turn it divides a quarter of its store in proportion to its tips' claims, rounded down, and weighs those by its own pantry. Finding the scarcest supply makes a stronger claim than finding as much of a more plentiful one. If the plant has over twice as much of that other, the scarce find gets at least twice the sugar, for tips of equal vigor and finds of 100 units or more. A cell of soil holds up to a million. On every turn of a plant's life, before sugar is divided, each tip's finds come to no more than fifteen sixteenths of what they were, rounded up, and a 300th of the cell that it's in. A new bud starts with its parent's.
4. **A dry tip is never favored over an otherwise equal wet one** in any of these ways, whether or not the plant is short of water.
   - It never gets more sugar. Here tips are otherwise equal if they have the same vigor and have found the same minerals. The wet one's claim is strictly stronger, though rounding can make their shares the same.
   - With the same dice, it's never kept when a wetter copy of it would be given up, even by a starving plant.
   - With the same dice, it never leaves a bud behind it unless a wetter copy would leave one at least as strong. That goes for a bud on its old root too.
   - A step costs it as much, and tires it as much.

   The proofs take these choices one at a time, and call a tip wet by what it has found, and not by the soil that it's in. Steering, giving every tip its turn, and how tips fare over many turns are only tested. So is where an old root buds again, which needs its soil to be far richer than that of a tip chosen at random. All such buds are proved to be equally strong.
5. **Every root leads back to its seed,** from segment to segment, with no gap or loop. Every tip is on its own plant's roots, and a turn never moves or removes a segment. The strands that are made for the picture have just their segments' ends, the picture holds as many as the plant has segments after a turn's update, and drawing it sends both the old and the new ones. Putting them in layers, updating each plant's picture, and what the shaders make of them are only tested.
6. **No root passes through a stone,** at any point along it, whichever of the two came first. Here a root is a line with no thickness. A thick one is drawn partly behind a stone that it hugs. The pebble that's made for the picture has its stone's center and faces. The outline that the shader cuts from those is only tested. A press with Stone on a stone lays nothing.
7. **Seeping neither makes nor loses water or minerals.** Rain, drying and weathering do. No cell is ever more than saturated.
8. **No index, sum or conversion in the program's own code can panic.** That leaves out fourteen counts that go by ones, such as the garden's steps. They're checked at run time, and each has room for at least 2^56. It doesn't cover Stet's libraries, the browser or running out of memory, or say that a loop ends.
9. **Each living plant whose seed is in view gets a tag, and its words never cover the foot of another plant's stem,** living or dead. The places that are worked out for the tags never overlap, and are all between the sides of a window that's wide enough for their icons. Here a foot is the pixel that its seed is in. Telling which plants are alive and in view, finding their feet on the canvas, keeping clear of stems that lean, showing words when there's room, putting each tag by its own plant and below the window's top, and drawing it there are all only tested.
10. **At every age, a sheet has just the roots and the sugar that its plant had at that age, and nothing later changes it.** Each turn of a plant's life adds its sugar, its number of segments and its state to its diary, and leaves the earlier entries and roots as they were. A sheet is a copy of those. The sugar that's worked out for an age is that entry's. The marks that are worked out for the picture are just the segments laid by then, each with the state of the turn that laid it. The bytes that are saved read back as the same sheet. When a plant counts as sprouting or gone to seed, a sheet's length, depth and spread, drawing the marks, and getting the bytes to the browser and back are only tested.
11. **On every sheet, at every age, sugar earned equals sugar stored plus the cost of the roots, every root leads back to the seed, and none passes through a stone.** A saved sheet is checked for these each time that it's read. A thick root's ink can overlap the edge of a stone that it hugs, by up to a millimeter or so.
12. **The bed makes one sheet when a plant with a root dies or is pulled up alive,** and none when one that's dead or has no root is pulled up or rots away. Making one by hand only reads the bed, and taking its sheets changes nothing else in it. Carrying them to the herbarium, and that a bed grows just as it did before there was one, are only tested.
13. **The herbarium never loses a kept sheet to make room.** A new sheet pushes out only the last loose one, and only if there were 12. Keep saves a sheet only after finding fewer than 12 kept, and calls it kept only once the browser has saved it. A saved sheet is only erased after the gardener has said yes. That it's the one that they were asked about, and following what other tabs keep and discard, are only tested.
14. **What's put back is just what was pulled up, in the same place, and it goes back once at most.** Putting it back leaves every other plant and stone, the soil's supplies and the bed's sheets as they were. A refusal changes nothing in the bed, and comes just when there's no room. A new bed, or one that's brought back, has nothing to put back. Measuring how close two seeds are, leaving the herbarium's sheets alone, and the offer's notice, key and timing are only tested.
15. **Pulling something up and putting it straight back leaves the bed as it was,** apart from its sheets and its record of the pull. That includes the order of its plants and stones, and how crowded its soil is. It's never refused, unless two living plants were already too close. That sowing rules that out, and that the bed then grows just as it would have, are only tested.

## What's only tested
- A plant lays most of its roots where it has found what it lacks, gets round stones, buds again where an old root is watered, earns less beside rivals, reaches thousands of tips in good soil, and stops at a fixed size.
- A tip remembers what it drank, and passes it to its plant. Tasting tells it just as much. At any age, the tips that are in wet soil come to have the best finds of water.
- A thirsty plant that has gone to seed lays most of its last roots on the side that's soaked, earns just what it would have, and dies.
- A wet tip is steered just as a dry one is. Among 2,000 pairs of twins on a sprouting, thirsty or starving plant of each species, the dry ones don't last longer, go farther or bud more, beyond some room for luck. Nor does a root that ends in dry soil get more tips or sugar than its mirror image that ends in wet.
- A wild bed goes on for generations.
- A full bed grows to its limit, dies and rots away. That's the widest, with ten plants, 200 stones and soil that's kept saturated.
- A plant's picture has each of its segments on every turn, and each strand hangs from the seed or from one that shows whole. On the page, a seedling's root is followed pixel by pixel from its spark to its seed.
- A root is drawn alive just while it leads to a living tip.
- A stone is drawn inside the outline that stops the roots, and to within a tenth of its radius of it. On the page, four stones' edges are measured.
- A press picks the plant that's drawn under it.
- A wall that meets no roots is unbroken from one end of its drag to the other, whatever stones were there, while the bed has stones to spare. Making any stroke again adds no stone, and nor does going over a straight wall at any speed, either way, unless two stones there touch by under a tenth of a millimeter.
- Over five minutes of a wild bed, at any zoom, no tag with words touches another plant's stems as they're drawn. On the page, each tag's string ends at its own seed, just one is marked, and a poppy's follows it through its life.
- No tag, line or button hides another, in windows from 320 to 1,985 pixels wide.
- A poppy that's left alone dies with the figures that it had before there was a herbarium, whether or not a sheet is made on the way.
- A sheet's roots are as deep as its ruler says, a stone's outline is its true size, and two sheets of one plant have the same pixels at the same age, even when zoomed.
- A plant of the greatest size has the same figures, band and pixels after a reload. A file is refused if a byte is changed or it's cut short. A full storage leaves a sheet loose. One that's refused altogether takes the same path, but isn't tested.
- The bed, its keys and the offer of the last bed all wait while the herbarium is open. That works by keyboard, and nothing hides its figures or slider in five windows from 320 by 568 up.
- A poppy that's put back dies with the figures that it would have had, and its sheets leave out its time out of the bed. A wild bed's own seeds don't keep a plant from going back by being too close.
- The offer lasts 20 seconds while the bed is paused or hurried, the pointer is on it or the tab is hidden, and it waits for the herbarium. At 320 by 568 it hides no tool.
- Which plant's figures are shown. It's proved that some plant's are, while any is alive.
- The tools, by pointer and by key, pinching, bringing a bed back, and all else that the page shows. site/src/app.tests reads its text, and looks in its picture for soil, supplies, stones, seeds, living and darkened roots, sparks, shoots, flowers, rain and night.

The page has only been run on a software GPU.

## The code
It's all in site/src.
- rules/ has the bed and its plants. Sugar and places are in whole numbers: start with plant.stet and sharing.stet, and go on to roots.stet, stone.stet and bed.stet. growth.stet and steering.stet decide how roots behave, and can only act through those. fairness.stet proves that growth's choices don't favor a dry tip.
- garden.stet makes time pass, and tools.stet is the gardener's hand.
- herbarium/ has the collection, saves it and draws its sheets. What's on a sheet is in rules/diary.stet and rules/sheet.stet. saved/, at the project's top, records a saved sheet's layout, so run `stet accept` after changing one of its types.
- scene/ draws the bed. There are no images, since each shape is cut out by a shader.
- page/ and app.stet have the controls and the frame loop.

The page uses Stet's look, icons, dialog, toasts, tooltips, shortcuts and gestures. Of extra/zoomable it uses the rules and the buttons but not the view, which would enlarge a canvas's pixels and take the drags that the tools need. The session times the offer to put something back, since a toast's own time stops under the pointer. Putting back isn't by extra/undo, which would wind the whole bed back. Two sheets aren't in extra/panes, since they have to stay the same size. Sheets are drawn with a canvas's pen, so kept ones open without a GPU. They're saved as files and not by storage.records, since Keep has to wait for each one's own answer. The tags aren't widgets/floating's panels, since each of those is placed without regard to the others.
