# Roots Behind Glass

This is a garden in a web page, which shows the half of a plant that does the searching. You sow seeds along the top of a slice of soil, and bury water, minerals and stones. Each plant earns sugar from whichever supply it has least of, and spends it on the root tips that have lately found the most. You can keep a plant's life as a sheet in a herbarium, and replay it.

## Running it
    stet run     # serves it at http://127.0.0.1:8080, for a browser that has WebGPU
    stet prove   # proves the claims
    stet test    # runs the tests, which need Chromium and take about 20 minutes

## A first garden
These steps are for a window of 1280 by 720.
1. Press "New empty bed", which is the eraser at the bottom right.
2. Choose Poppy, and press in the middle of the bed. The seed's tag says "sprouting".
3. Wait 12 seconds. The tag now says "needs phosphorus".
4. Choose Phosphorus, and press once under the seed, 8 cm below the surface. The soil is 70 cm deep.
5. Wait 10 seconds. The roots have found it, and the tag says "needs nitrogen".
6. Press "Make a sheet", and then H. The herbarium has one card, of a poppy that's still living.

## What's proved and what's only tested
The main promises are proved for every bed that the program can make. A plant's sugar always adds up, a dry tip is never favored over an otherwise equal wet one, every root leads back to its seed, and none passes through a stone.

Each section below gives the rules of one part of the program, and then says just what's **proved** of it. Every other rule is **only tested.** That includes all of the drawing, the controls and the clock, since the proofs reach the figures and places that the program works out, but not the screen or the pointer. The page has only been run in Chromium, on a software GPU.

It's also proved that no index, sum or conversion in the program's own code can crash the page. Fourteen counts that go by ones are checked as it runs instead, and each has room for at least 2^56. This doesn't cover Stet's libraries, the browser, running out of memory or a loop that never ends.

## How a plant grows
A poppy, barley and a cornflower each search in their own way, for water, nitrogen and phosphorus. A plant takes six turns a second. Its *pantry* is the supplies that it has in hand. A tip's *finds* are what it has lately drunk or tasted, and its *vigor* is how strongly it draws on sugar, whatever it has found.

A tip remembers what it drinks and passes that to its plant, and a bud starts with its parent's finds. So a plant lays most of its roots where it has found what it lacks, and reaches thousands of tips in good soil. It gets round stones, buds again where an old root is watered, and earns less beside rivals. A tip sparks as it spends. A root takes the color of what it carries while it leads to a living tip, and then darkens in place.

In a few minutes a plant flowers and goes to seed, and it never grows beyond a fixed size. Its tips then taste the soil without drinking, so its last sugar still goes where they find most, but feeding can't save it. It dies, and its roots rot away a minute or two later.

**Proved:**
- **Sugar earned equals sugar stored plus the cost of the roots laid.** What's stored includes the tips' savings, and abandoned roots still count. The page's figures are the plant's own, in units of one segment of root, and add up too.
- **A plant earns from its scarcest supply, and in no other way.** Each turn it gets a sixteenth of what its pantry has of that one, rounded down. The pantry never fills up. Once the plant has gone to seed, it takes nothing more from the soil, and its pantry only runs down.
- **A plant backs what it lacks.** Each turn it divides a quarter of its store among its tips, by their vigor and their finds. Old finds fade on every turn, and new ones come only from the soil that the tip is in. Take two tips of equal vigor that have each found more than a trace of one supply, and nothing else. A find of the scarcest then counts for more than as much of a more plentiful one, and gets at least twice the sugar if the plant has over twice as much of that other. Most tips have found all three, and then the difference can be much smaller.
- **A dry tip is never favored over an otherwise equal one that has found more water,** whether or not the plant is short of it. The dry one never gets more sugar, and a step costs and tires both alike. With the same luck, it's never kept when the wet one would be given up, and it never buds unless the wet one would bud at least as strongly. Each of those choices is proved by itself. Steering, where an old root buds again, and how tips fare over whole turns are only tested.
- **Every root leads back to its seed,** with no gap or loop. Every tip is on its own plant's roots, and growing never moves or removes a root.

## Working the bed
- **Sow** with Poppy, Barley or Cornflower. A seed can't go in a stone, or too close to a living plant's seed.
- **Bury** water or a mineral by pressing, holding or dragging.
- **Lay a stone** by pressing, or a wall by dragging. A stone never cuts a root, so it shrinks to fit or is refused. A wall can't start among roots, and may have a gap, with no notice, within about 15 mm of one. Elsewhere it's unbroken, while the bed has stones to spare. Where a drag starts on stones or crosses them, even its own, it only closes the gaps along its way. So tracing a wall again adds none, unless two of its stones touch by under a tenth of a millimeter. Stones stop only roots, and water and nitrogen seep through them.
- **Pull up** a stone, or the plant whose root or leaf is nearest, within 3 cm. Each press takes whatever is in reach, even in a double press.
- **Look** closer by the wheel, or drag and pinch with the Look tool. You can also pause or fast forward.

A bed holds ten living plants and 200 stones. A full one that's kept saturated may slow the page.

**Proved:**
- **No root passes through a stone,** at any point along it, whichever of the two came first. A root counts as a line with no thickness, so a thick one's picture can overlap a stone's, by up to 4 mm in the bed and a millimeter or so on a sheet.
- **A press with Stone on a stone lays nothing.**
- **Seeping neither makes nor loses water or minerals,** though rain, drying and weathering do. Soil is never more than saturated.

## Tags and figures
Each living plant whose seed is in view has a tag, tied to the foot of its stem by a string. It says what the plant needs, or that it's sprouting or has gone to seed. Words go beside or over their own stem, and keep clear of every other. If there's no room for that, or the window is a phone's, the tag is just an icon, as near its stem as the other tags allow.

Press a tag, or Look at a root, to single out that plant. The figures under the bed are of that one, or else of the first sown that's still growing, or else of the first sown that's alive. Its tag is filled in, and has a white rim too if you've singled it out.

**Proved:**
- **Each living plant whose seed is in view gets a tag, and its words never cover the foot of another plant's stem,** living or dead. Tags never overlap, and stay between the window's sides if their icons fit. Finding which plants are alive and in view, and where their stems stand and lean, is only tested.
- **The supply that a plant is said to need is one that it has least of.**
- **Some plant's figures are shown while any is alive.**

## Starting a new bed
The page opens on a wild bed. Left alone, it sows itself for generations, showers pass, and new seams well up. In an empty bed nothing grows but what you sow.

When you start a new bed of either kind, the last one that you worked in is set aside, and for 20 seconds a notice offers to "Bring it back". Any press with a tool other than Look counts as working, even one that takes nothing, unless it's refused with a notice. The offer has its 20 seconds afresh when the herbarium closes. If you ask for the bed while the browser has lost its GPU, the offer stays, and starts afresh when the picture returns.

**Proved:** A new bed never wipes out the last one that you worked in, and the notice says truly whether that's the one that you've just left or an earlier one. What counts as working in a bed, and bringing it back, are only tested.

## Putting back
When Pull up takes a plant or a stone, a notice names it and offers "Put it back". Z does the same, even once the notice has been dismissed. Only the last pull is offered, for 20 seconds by the clock, at any speed. The offer waits while the herbarium is open, and then has the time that it had left.

A living plant that goes back carries on as it would have, and a dead one goes on rotting. The rest of the bed isn't wound back. The sheet that the pull made stays, and the plant gets another when its life ends, which leaves out its time out of the bed. Pulling up the greatest plant and putting it back among 200 stones holds the page up for nearly a second in all.

A refusal comes with a notice that says why, and the offer then stands for the rest of its time. Roots soon take a lifted stone's place in a running bed, and your own seeds can take a plant's.

**Proved:**
- **What's put back is just what was pulled up, in the same place, and it goes back once at most.** The bed's other plants and stones, and its water and minerals, stay as they were. A new bed, or one that's brought back, has nothing to put back.
- **It's refused just when there's no room, and then nothing in the bed changes.** That's when a root would pass through a stone, or the bed already has 200 stones for a stone or ten living plants for a living one, or a living plant's seed would be too close to another's to be sown there. Measuring how close two seeds are is only tested.
- **Pulling something up and putting it straight back leaves the bed as it was,** apart from the sheet that the pull made. It's never refused, unless two living plants were already too close. That sowing keeps them apart is only tested.
- **A wild bed's own sowing never keeps an offered plant from going back,** by filling the bed or by being too close. That it goes on sowing meanwhile, and takes the room once the offer ends, is only tested.

## The herbarium
The Herbarium button, or H, opens it. The bed and its keys wait meanwhile, and Escape goes back to it from any sheet. The herbarium never changes how a bed grows.
- **A sheet** shows a plant's roots, each in the ink of what its tag said after the turn when it was laid. Depth is measured from the surface. A stone is outlined if it lay within the roots' outline, or within about a centimeter of it.
- **Make a sheet,** beside the figures, makes one of the plant that they're for, if it has a root. A dead plant's sheet ends at its death, whenever it's made.
- **Look** closer by the wheel, a pinch or the buttons, and drag to pan. With the picture focused, the arrows pan, and +, - and 0 zoom.
- **Replay** a life with the slider, which goes by seconds, or with Play, which takes 15 of them.
- **Compare** two sheets by pressing Compare under one and then choosing the other. They share a scale and an age, and the shorter life holds at its end. The upper band is the left sheet's.
- **Keep** up to 12 sheets, beside the 12 newest loose ones. Nothing but kept sheets outlasts a reload. They're shared between tabs, and can't be made loose again, so only Discard removes one. If two tabs take the last place at the same moment, there are 13. A sheet stays loose if the browser can't save it, which is tested for a full storage but not for one that's refused altogether.

Kept sheets are checked as the page opens, and the greatest, among 200 stones, holds it up for nearly half a second. One that can't be read is left out with a notice on each visit, and stays in the browser's storage in case a later try can read it. If the browser's graphics crash, the herbarium may need opening again to show its pictures.

**Proved:**
- **The bed makes one sheet when a plant with a root dies or is pulled up alive,** and none when any other is pulled up or rots away. Making a sheet by hand leaves the bed alone. That sheets reach the herbarium is only tested.
- **At every age, a sheet has just the roots and the sugar that its plant had at that age, and nothing later changes it.** Each root is inked by the state of the turn that laid it. What's saved reads back as the same sheet, if the browser returns it unchanged. When a plant counts as sprouting or gone to seed is only tested, and so are a sheet's length, depth and spread.
- **On every sheet, at every age, the sugar adds up, every root leads back to the seed, and none passes through a stone.** A saved sheet is checked for these each time that it's read.
- **The herbarium never loses a kept sheet to make room.** A new sheet pushes out only the oldest loose one, and only if there were 12. Keep saves nothing if it finds 12 kept, and only says "Kept" once the browser has saved the sheet. A saved sheet is only erased after you've said yes. It's only tested that Keep does save when there's room, and that the one erased is the one you were asked about.

## Help, keys and small windows
Nothing in this section is proved.
- **The help** opens by its button or "?", always at its heading and first paragraph. Where notices would cover it, it goes below them, and they scroll if they'd leave it too little room. The wheel, a swipe or the arrows scroll it, and Tab reaches Close. Escape or a press beside it closes it too. Opening it ends any drag, and the tools' keys do nothing until it closes. Reading and closing it never sows, pans or zooms.
- **With a keyboard,** Tab to the bed. The arrows move a ring, which pans at the edges. Enter presses there, or drags while it's held, and +, - and 0 zoom. The herbarium works by keyboard too.
- **A double press** on a button that goes away counts once. For half a second, a click or a tap in its place does nothing to what was behind it. The same goes within 24 pixels of a press beside the help. A press elsewhere in between ends that for everything but the bed. Keys don't make a double press, so if closing the help gives the focus back to the bed, another Enter presses there, though a held one doesn't.
- **The page fits windows** from 320 by 568 or 568 by 320 up, and no tag, line or button hides another. In one that's wider than it's tall, the bed has at least 60% of the height. The title and the tool's hint give way if they must, and a sheet's label and key scroll.

## The code
It's all in site/src.
- **rules/** has the bed and its plants, with sugar and places in whole numbers. Start with plant.stet and sharing.stet, and go on to roots.stet, stone.stet and bed.stet. room.stet says what the bed refuses. growth.stet and steering.stet decide how roots behave, and can only act through those. fairness.stet and bed_claims.stet are only there for proofs.
- **garden.stet** makes time pass, with the weather and a wild bed's own sowing from the files beside it.
- **tools/** is the gardener's hand. stroke.stet passes each press to wall.stet, trail.stet or picking.stet.
- **page/** and app.stet have the controls. play.stet is the frame loop, which gives each order to session.stet and draws the result. offers.stet, refusals.stet and filing.stet show the notices that follow. Before adding a canvas or a dialog, read the top of double_press.stet.
- **scene/** draws the bed. There are no images, since each shape is cut out by a shader.
- **herbarium/** has the collection, saves it, and draws its sheets with a canvas's pen, so kept ones open without a GPU. What's on a sheet is in rules/diary.stet and rules/sheet.stet. saved/, at the project's top, records a saved sheet's layout, so run `stet accept` after changing one of its types.
- **tests/** has the tests that span modules. Those in tests/page open the page, those in tests/rules don't, and tests/helpers has what they share. A module's own tests are beside it, and app.tests reads the page's picture.

The page uses Stet's look, icons, dialog, toasts, tooltips, shortcuts and gestures, and leaves these parts:
- extra/zoomable's view would enlarge a canvas's pixels and take the tools' drags, so only its rules and buttons are used.
- extra/undo would wind the whole bed back.
- extra/panes would let two sheets differ in size.
- storage.records wouldn't let Keep wait for each sheet's own answer, so sheets are saved as files.
- widgets/floating places each panel without regard to the others, which won't do for tags.
