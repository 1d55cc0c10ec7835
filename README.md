# planes
This package is a display driver for up to three monitors, with a simulated chip to run it on. It lets a video play and the cursor move without anything being redrawn. It also divides the chip's small pixel queue, so that the picture never breaks up while memory pauses.

You give the driver an **arrangement**, which has the monitors, placed on one desktop, and a stack of **layers**. A layer is a window, a video or a cursor. The rest of this page uses these words:

- A **plane** reads one image from memory, and the chip blends a monitor's planes into its picture.
- An **overlay** is a plane that shows one layer. The chip has only a few, which the monitors share, and they differ in what they can read and scale. A layer that gets one is **lifted**.
- A monitor's **background** is a plane whose image you draw yourself. It has the layers that aren't lifted.
- A **stream** is the flow of pixels for one plane that's at work. Its **drain** is the rate at which the monitor takes them, in bytes a microsecond. The drains have to fit in the chip's bandwidth **budget**.
- The chip fetches pixels ahead of time into its **queue**, which is made of equal **blocks**. A stream's **share** is the blocks that it's given, and the chip refills them when they hold less than its **threshold**.
- A **plan** is the driver's answer to an arrangement. It says which layers are lifted, and what each stream gets.
- A monitor **latches** when it takes up the registers that were written for it, which it does at the start of a frame.
- A **changeover** is the move from one plan to the next. The monitors latch at different moments, and one may have to wait for what another is giving up.

## Showing a picture
Each picture takes four steps, in this order.

1. **Check** the arrangement, which gives you a plan and changes nothing.
2. **Draw** the layers that aren't lifted in each monitor's background.
3. **Commit** the plan, which starts the changeover and doesn't wait for it.
4. **Advance** the driver as the monitors start new frames, until they're all showing the plan.

To try that, set the shell variable `PLANES` to this package's folder, and run these commands in an empty folder:
```sh
stet new . tool empty
stet add "$PLANES" me/planes
```
Then put this in src/main.stet:
```stet
import me/planes { Area, Arrangement, Driver, Image, Layer, Monitor, Motion }
import me/planes/registers { Registers }
import me/planes/samples { full_hd_60, sample_chip }
import me/planes/simulator { Simulator }

// The simulated chip knows images only by their addresses. So here each layer's image is all one
// letter, which stands in for its address, and we look at a grid of 32 by 9 pixels.
fn layer(letter: u8, area: Area, motion: Motion) -> Layer {
  Layer { image: Image { address: letter, width: area.width, height: area.height }, area, motion }
}

fn pixel(at: Int) -> Area { Area { x: at % 32 * 60, y: at / 32 * 120, width: 1, height: 1 } }

fn main() {
  var driver = Driver(copy sample_chip), chip = Simulator(sample_chip)
  monitor = Monitor { mode: full_hd_60, background: 0x1000_0000 }
  editor = layer('e', Area { x: 120, y: 120, width: 960, height: 600 }, :still)
  film = layer('f', Area { x: 720, y: 360, width: 1080, height: 600 }, :moving(24))
  cursor = layer('c', Area { x: 1200, y: 600, width: 48, height: 48 }, :cursor)
  wanted = Arrangement { monitors: [monitor, none, none], layers: [editor, film, cursor] }

  // 1. Check.
  plan = driver.check(wanted)

  // 2. Draw, from the bottom layer up.
  var background = List.filled(32 * 9, u8('.'))
  for at, each_layer in wanted.layers {
    letter = u8(each_layer.image.address)
    if plan.overlay_of(0, at) is some(overlay) {
      Console.print("Layer {Char(letter)} is on overlay {overlay}.")
      continue
    }

    for place, edit drawn in background {
      if each_layer.area.overlaps(pixel(place)) { drawn = letter }
    }
  }

  // 3. Commit.
  with Registers = edit chip { driver.commit(plan) }

  // 4. Advance. Here the simulated chip runs for a millisecond each time.
  while not driver.is_showing(0) {
    chip.run(1000)
    with Registers = edit chip { driver.advance() }
  }

  // Ask the chip which image is on top at each pixel.
  picture = List.filled_by(32 * 9, at => {
    top = chip.images_at(0, pixel(at).x, pixel(at).y).last() else panic("the monitor is on")
    if top == monitor.background { background[at] } else { u8(top) }
  })

  for row in picture.chunks(32) { Console.print(row.utf8_lossy()) }
}
```
Run it:
```sh
stet run src/main.stet
```
The film and the cursor are lifted, and only the editor had to be drawn:
```text
Layer f is on overlay 1.
Layer c is on overlay 0.
................................
..eeeeeeeeeeeeeeee..............
..eeeeeeeeeeeeeeee..............
..eeeeeeeeeeffffffffffffffffff..
..eeeeeeeeeeffffffffffffffffff..
..eeeeeeeeeeffffffffcfffffffff..
............ffffffffffffffffff..
............ffffffffffffffffff..
................................
```
To change the picture, take the four steps again with a new arrangement. You can often skip the drawing, and "When to redraw" says when. If you mark any layer solid, draw as "Solid layers" says.

Addresses don't affect where layers go. So if a plan calls for a background to be redrawn, draw it in a spare buffer, and check again with that address.

For a longer example, demo/main.stet plays some scenes on three 4K monitors, and prints the queue for each. Run `stet run demo/main.stet` in this package's folder.

## The calls
| Call | What it does |
|-|-|
| `driver.check(arrangement)` | Tests all three monitors together, and returns a plan. It refuses if the backgrounds alone exceed the budget or the queue, or if a mode has too little blanking. That counts the background of every monitor that's on, even one that a plan would switch off. |
| `plan.overlay_of(monitor, layer)` | Says which overlay shows a layer. If none does, draw it in that monitor's background before you commit. |
| `plan.side_of(monitor, layer)` | Says whether that overlay is `above` the background or `beneath` it, or none if the layer has no overlay. |
| `arrangement.is_hidden(monitor, layer)` | Says whether all of a layer's part on a monitor lies within one solid layer above it, so that you needn't draw it. Several that only cover it together don't hide it. It looks at each layer above. |
| `plan.reads_background(monitor)` | Says whether the chip reads that monitor's background. If it doesn't, you needn't draw it. It's false for a monitor that's off. |
| `plan.streams(monitor)` | Lists the planes at work, with their drain rates, thresholds, shares and sides. A background that's off isn't among them. |
| `driver.commit(plan)` | Starts the changeover, and doesn't wait. It fails with `busy` if part of an earlier commit is still waiting to be written and this one can't be written at once, and with `stale` if another commit has changed what the plan counted on. |
| `driver.advance()` | Carries the changeover on. Call it whenever a monitor starts a frame or switches off. |
| `driver.is_showing(monitor)` | Says whether the monitor shows the last commit. An older image may be reused once that's true of every monitor that it was on. |

## Solid layers
Mark a layer `is_solid` to promise that nothing shows through it. If the chip has `can_show_beneath`, as the sample chip does, a solid film needs no overlay but its own, since it can go beneath the background and all that's drawn there. It isn't tried if it's hidden. A monitor blends the overlays beneath, then its background, and then the overlays above.

So draw a background from the bottom layer up, starting from transparent. Leave out layers that are hidden or above, and on reaching a layer that's beneath, clear its area to transparent. Keep the alpha of what you draw after that, so that the film shows through it.

## When to redraw
Drawing a background is a list of steps, each of which draws an image in an area or clears an area. Keep the list that each background's buffer was last drawn from, along with its monitor's area.

**Before you commit a plan that reads a background, redraw it unless the monitor's area is the same, the plan gives the same steps in the same order, and none of those steps' images has had its pixels changed since.**

That's the whole rule. A layer that's above gives no step, and one that's beneath gives only its area. So a new image on an overlay calls for no redraw. Nor does moving a cursor that's above, unless that changes whether another layer is hidden, lifted or beneath.

```stet
import me/planes { Area, Arrangement, Driver, Image, Layer, Monitor, MonitorId, Plan }
import me/planes/samples { full_hd_60, sample_chip }

// With no image, it clears its area.
data Step { area: Area, image: Image? }
data Drawing { screen: Area, steps: List<Step> }

fn drawing_for(plan: Plan, wanted: Arrangement, id: MonitorId) -> Drawing? {
  screen = (try wanted.monitors[id]).area()
  if not plan.reads_background(id) { return none }
  var steps = List<Step>()
  for at, layer in wanted.layers {
    side = plan.side_of(id, at)
    if side == :above or wanted.is_hidden(id, at) or not layer.area.overlaps(screen) { continue }
    steps.push(Step { area: layer.area, image: if side == :beneath { none } else { layer.image } })
  }

  Drawing { screen, steps }
}

// Here each image is all one color, which stands in for its address, so its pixels never change.
// Colors are ARGB, with premultiplied alpha.
fn draw(drawing: Drawing) -> List<u32> {
  screen = drawing.screen
  var pixels = List.filled(screen.width * screen.height, u32(0))
  for step in drawing.steps {
    part = step.area.intersection(screen) else continue
    for y in part.y..part.y + part.height {
      for x in part.x..part.x + part.width {
        edit pixel = pixels[(y - screen.y) * screen.width + x - screen.x]
        pixel = if step.image is some(image) { over(image.address, pixel) } else { 0 }
      }
    }
  }

  pixels
}

fn over(upper: u32, lower: u32) -> u32 {
  var blended = upper
  for shift in 0..32 by 8 {
    blended += (((lower >> shift) & 0xff) * (255 - (upper >> 24)) / 255) << shift
  }

  blended
}

fn layer(color: u32, x: Int, y: Int, width: Int, height: Int) -> Layer {
  Layer { image: Image { address: color, width, height }, area: Area { x, y, width, height } }
}

fn main() {
  film = Layer { ..layer(0xffff_ffff, 100, 100, 1280, 720), motion: :moving(30), is_solid: true }
  next_frame = Layer { ..film, image: Image { ..film.image, address: 0xffee_eeee } }
  window = Layer { ..layer(0xff20_4060, 50, 50, 400, 300), is_solid: true }
  caption = layer(0x8000_0000, 300, 700, 880, 60)
  monitor = Monitor { mode: full_hd_60, background: 0x1000_0000 }

  driver = Driver(copy sample_chip)
  var drawn: Drawing? = none
  for (name, layers) in [
    ("start", [film, window, caption]),
    ("raise the film", [window, film, caption]),
    ("next frame", [window, next_frame, caption]),
  ] {
    wanted = Arrangement { monitors: [monitor, none, none], layers: copy layers[..] }
    drawing = drawing_for(driver.check(wanted), wanted, 0) else continue
    if drawing == drawn {
      Console.print("{name}: no redraw")
      continue
    }

    pixels = draw(drawing)
    (overlap, on_caption) = (pixels[200 * 1920 + 200], pixels[700 * 1920 + 300])
    Console.print("{name}: overlap {overlap.hex(8)}, caption {on_caption.hex(8)}")
    drawn = drawing
  }
}
```
The film is beneath throughout. Where it overlaps the window, the background goes from the window's color to a hole, and it's half transparent at the caption:
```text
start: overlap ff204060, caption 80000000
raise the film: overlap 00000000, caption 80000000
next frame: no redraw
```

## Full-screen games
A solid layer that has every pixel of a monitor fills it, even if it's scaled or overhangs. Several that only fill it together don't count. When such a layer is on an overlay, the driver switches that monitor's background off, on any chip. That frees its blocks and bandwidth for the game, and for the layers that are tried after it.

So mark the game `is_solid`, give it a `motion`, and ask `plan.reads_background` of each new plan. Skip drawing a background that isn't read. When it's read again, the rule above compares with what was last drawn in it, so it covers every change in between. The switch takes effect in the same frame as the rest of the commit, so the chip may go on reading the old background until `is_showing` is true.

Don't assume that it's off just because the game has an overlay. It stays on, and saves nothing, if any layer over the game is neither lifted nor hidden, since that has to be drawn there. On a chip with `can_show_beneath`, the game goes beneath the background if both fit. If they don't, it's tried together with every layer over it that isn't hidden, even a still window. If those don't all fit, the game is drawn in the background.

```stet
import me/planes { Area, Arrangement, Driver, Image, Layer, Monitor }
import me/planes/samples { sample_chip, ultra_hd_60 }

fn main() {
  left = Monitor { mode: ultra_hd_60, background: 0x1000_0000 }
  middle = Monitor { ..left, background: 0x2000_0000, x: 3840 }
  right = Monitor { ..left, background: 0x3000_0000, x: 7680 }
  game = Layer {
    image: Image { address: 0x4000_0000, width: 3840, height: 2160 },
    area: left.area(),
    motion: :moving(60),
    is_solid: true,
  }

  wanted = Arrangement { monitors: [left, middle, right], layers: [game] }
  plan = Driver(copy sample_chip).check(wanted)
  for id in 0..3 {
    if plan.reads_background(id) { Console.print("Draw monitor {id}'s background.") }
  }
}
```
The game's monitor needs no drawing:
```text
Draw monitor 1's background.
Draw monitor 2's background.
```

## When a commit waits
A commit is written at once if it changes only monitors that are showing, and the blocks, overlays and bandwidth that they need are their own or idle. Idle means that no monitor may still be using them, as far as the driver knows at the check, or is waiting for them. So if the monitors have different refresh rates, only change a monitor's layers once `is_showing` is true for it. Any other commit may have to wait for a slow monitor, and only one can wait at a time.

## Trades
Two monitors trade if each needs what the other holds, and they can't do that in one changeover. So the plan leaves some layers in the background, and they get their overlays when you next check and commit. The plan has no mark that says so.

Such a plan keeps a cursor that a new driver would lift, if that fits on an overlay that its monitor holds. The limit is that the next commit comes first, so the cursor is left out if keeping it would force another trade. For example, a film may be waiting for that very overlay, while the cursor's monitor needs the bandwidth that the film would save. A cursor also doesn't fit if it needs the saving of a film that has to wait.

## Another chip
To drive another chip, fill in a `Chip` (model/chip.stet) and provide the `Registers` port (registers.stet), including each monitor's `background_off`. Reset the chip before you make its `Driver`.

## Speed
`check` doesn't allocate, and its time is linear in the number of layers. It takes less than a frame for up to 1,000 layers, and accepts more. On one x86-64 core, it takes about 2 µs for an ordinary desktop of 30 windows. The worst arrangements that we could devise take about 2 ms with 1,000 layers and 9 ms with 10,000, where a frame at 60 Hz lasts 16.7 ms (test/frame_time.stet). With 1,000 layers it's under half of that, unless several cursors are caught in a trade. Moving the cursor within a monitor writes two registers, or a few more if it overhangs the left or right edge.

## What's proved and what's only tested
It's proved that every plan is safe, and looks right if you draw the backgrounds as this page says. Layers keep their order, shares never overlap or go past the memory, and the budget is kept, even during a changeover. It's also proved that a changeover finishes, and that each stream's queue outlasts the chip's pauses, as long as memory makes up for them in between.

It's only tested that the driver chooses well. No proof says that it lifts any layer, even a cursor or a full-screen game, or that it's fast, or that a commit which needs only what's idle doesn't wait. The simulated chip as a whole is only tested too.

The lists below give the details, and what each proof assumes.

### What's proved
These hold for every chip and arrangement. The claims are in planes.stet, laws/, model/arrangement.stet and driver/writer.stet.

**Testing an arrangement**
- `check` refuses exactly when the backgrounds alone exceed the budget or the queue, or a mode has too little blanking, and it gives the right reason. It can't touch a register.
- It always ends, and never panics. That leaves out running out of stack in the matching of overlays, which recurses at most nine deep.
- A plan gives each monitor its mode, its background unless that's off, and just the layers that `overlay_of` names, each with its own image and place, and on the side that `side_of` names.
- Each pixel looks as if all the layers had been drawn in order. This assumes that you draw each background that's read as "Solid layers" says, that the chip blends as it says there, and that nothing shows through a solid layer.
- Two plans that give a monitor the same area and the same steps draw the same images in the same places in its background, so one that "When to redraw" lets you keep is as good as a new one.
- A lifted layer is above the background exactly when all that covers it is lifted and above. Only a solid layer is ever beneath, and only on a chip that can show it there.
- `is_hidden` is true exactly when a layer has a part on the monitor, and one solid layer above it has every pixel of that part.
- A monitor that's on has its background off exactly when a solid layer on an overlay has every pixel of it, and every other layer there is lifted or hidden. So a monitor that no solid layer fills always has its background read.
- A background that's off isn't among its monitor's streams, and the plan gives a monitor no blocks or bandwidth but those of its streams.
- When the driver tries to lift a layer, it considers every overlay that can show it. The exception is a trade, where two monitors would each need what the other holds. The driver then keeps some overlays for each monitor, and considers only those, though a cursor may borrow others.
- A plan fits the chip. No two streams have the same block or plane, no block is past the memory's end, and the budget is kept. Each overlay that's used exists, and passes `Overlay.can_show` for its layer.

**Pauses**
- Each stream's drain rate brings in all the pixels that any line reads, within that line's time. Its threshold and share are the ones for that rate.
- Such a stream's queue fills from empty during the blanking, and doesn't run dry for the rest of the frame, whenever the chip's pauses come. That's proved of one simulated queue at a time (hardware/fifo.stet), for a monitor that never takes more than the drain rate in one microsecond. It assumes that between pauses, memory serves each stream fast enough to make up for them. Neither the proofs nor the simulated chip model streams competing for memory, so give your chip a `budget` at which that holds for all of them at once.

**Committing**
- `commit` succeeds exactly when the plan was made for this chip, each monitor's committed blocks, planes and bandwidth are the same as when it was checked, and either no earlier commit is waiting to be written, or this one can go ahead of it. It can if the monitors that it changes are showing, can hold their new setups beside all that's held now, and leave the waiting ones an order in which to go. If it fails, it changes nothing and writes no register.
- A monitor's setup is only written if its blocks are inside the memory, no other monitor holds its blocks or planes, and the total stays within the budget. A monitor holds both its old and its new setup until the chip says that it has switched.
- Every value of a setup reaches its register whole, including the order and the sides of the overlays and whether the background is off, and the update is written last. Writing one monitor's setup doesn't disturb another's. The driver skips a write that would change nothing, so this assumes that the chip starts from a reset and that nothing else writes to it.
- Every monitor shows a commit after at most four calls of `advance`, if the chip has latched what it was given before each.
- `commit` and `advance` never panic. That's proved with registers that only store what's written, so it says nothing of your own `Registers`.

### What's only tested
- Which layers get overlays. That includes which are tried and in what order, lifting a solid layer alone, counting what a background saves, matching layers to the overlays that are considered, telling when there's a trade and which overlays to keep, and keeping the cursor through one. It also includes that a layer with no overlay takes nothing from the others.
- That neither addresses nor a call of `advance` between two checks affect which layers get overlays, and that earlier commits don't either, once an arrangement has been checked and committed twice.
- That a new image on an overlay calls for no redraw, and nor does a cursor's move that leaves the other layers where they were.
- That `Overlay.can_show` applies an overlay's limits rightly, that each format has the right size of pixel, and that registers.stet has the right addresses. The claims take these as given.
- That the simulated monitor keeps to the drain rate in each microsecond.
- That the simulated chip latches at each frame, blends each side in order and doesn't read a background that's off, and that what it then shows is always a picture that was committed.
- That a commit which needs only what's idle, for monitors that are showing, is written at once, and that an unchanged monitor isn't written to.
- The time that `check` takes.
- That another program can import the package and run the commands and examples above (test/readme.sh), and prove what it relies on. slow/import.sh tries the proof, and isn't run by `stet test`.

The tests commit random arrangements to a simulated chip whose memory pauses at random, and which keeps running while it's written to. They draw each background, and compare every pixel with drawing all the layers in order. Another plays a caller that only redraws when the rule says to. They also compare the plans with those of a slow, plain planner, both on tiny desktops and on real modes with over a hundred layers. In a trade the driver has a choice of overlays to keep, so there the comparison is looser.

Sizes and rates are checked for range at run time, as you build each value.

## Working on this package
`stet prove` proves the claims, and `stet test --scripts` runs all the tests. Both test/ and tests/ are needed, because Stet gives them different jobs. It runs each file in test/ as a script, outside the tests' sandbox, so that's where the timing and this page's examples are checked. The ordinary tests that span several modules are in tests/, with each rule's hand-made cases in tests/cases/. AGENTS.md says where everything else is.
