# Roots Behind Glass

A slice of soil behind glass, where rival root systems search for water, nitrogen and phosphorus. Each plant earns sugar from whichever of the three it has least of, and divides that among its root tips by what they've lately found. A tip sparks as it spends, a living root takes the color of what it carries, and an abandoned one darkens in place. A plant flowers and dies in a few minutes, and its roots rot away a minute or two later. Left alone, the bed sows itself, showers pass, and new seams well up.

    stet run     # serves it at http://127.0.0.1:8080, for a browser that has WebGPU
    stet prove   # proves the claims
    stet test    # runs the tests. Those that open the page need Chromium, and take minutes

## What you can do
- **Sow** a poppy, barley or a cornflower. Each searches in its own way.
- **Bury** water or a mineral by pressing, holding or dragging. A plant's tag says which it needs.
- **Lay stones,** or drag a wall. A stone never cuts a root, so it shrinks to fit or is refused.
- **Pull up** a plant or a stone.
- **Look** closer. The wheel zooms, and with the Look tool you can drag and pinch. Press a tag, or Look at a root, to single out that plant and read its accounts.
- Pause, fast forward, or start again with a wild bed or an empty one. Nothing is saved.

## The rules, and what's proved
These are proved for every bed that the program can make. A proof covers the calls that return, and doesn't rule out a panic.

1. **Sugar earned equals sugar stored plus the cost of the roots laid.** What's stored includes the tips' savings, and abandoned roots still count. The figures that are worked out for the page add up too, after they're rounded to one unit for each segment of root.
2. **A plant earns from its scarcest supply.** Each time that it earns, it gets a sixteenth of what it holds of that one, rounded down.
3. **A dry tip never gets more sugar than an otherwise equal wet one** when a plant feeds its tips, whether or not it's short of water. Tips are otherwise equal if they have the same vigor and have found the same minerals. The wet one's claim is strictly stronger, though rounding can make their shares the same. Finding the scarcest supply makes a stronger claim than finding as much of a more plentiful one.
4. **Every root leads back to its seed,** from segment to segment, with no gap or loop.
5. **No root passes through a stone,** at any point along it, whichever of the two came first. Here a root is a line with no thickness. A thick one is drawn partly behind a stone that it hugs.

## What's only tested
- A plant lays most of its roots where it has found what it lacks, gets round stones, buds again where an old root is watered, earns less beside rivals, reaches thousands of tips in good soil, and stops at a fixed size.
- Shares are in proportion to the tips' claims.
- A tip remembers what it drank, and a thirsty plant is no more patient with a dry tip, and no readier to branch it.
- Seeping neither makes nor loses water or minerals. Rain, drying and weathering do.
- A wild bed goes on for generations.
- A root is drawn alive just while it leads to a living tip.
- The tools, and all that the page shows. site/src/app.tests reads its text, and looks in its picture for soil, supplies, stones, seeds, living and darkened roots, sparks, shoots, flowers, rain and night.

Pinching isn't tested, and the page has only been run on a software GPU.

## The code
It's all in site/src.
- rules/ has the bed and its plants. The proved parts are in whole numbers: start with plant.stet and sharing.stet, and go on to roots.stet, stone.stet and bed.stet. growth.stet and steering.stet decide how roots behave, and can only act through those.
- garden.stet makes time pass, and tools.stet is the gardener's hand.
- scene/ draws it. There are no images, since each shape is cut out by a shader.
- page/ and app.stet have the controls and the frame loop.

The page uses Stet's look, icons, dialog, toasts, tooltips, shortcuts and gestures. Of extra/zoomable it uses the rules but not the view, which would enlarge the canvas's pixels and take the drags that the tools need.
