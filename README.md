# Fetch for Three Heads

A puzzle on a 2D canvas. You throw one stick from the porch for a dog whose three heads chase it in different ways, and use their disagreement to make him trample the weeds, spare the tulips and come back. There are nine gardens laid out by hand, and 999 wild ones.

It's written in Stet, whose pages are experimental. It has only been tried in Chromium.

    stet run --watch    # serves it at http://127.0.0.1:8080
    stet prove          # proves the claims
    stet test           # runs the tests, many of them in Chromium
    stet release        # writes the site to site/dist

## How to play

Drag the target to aim and the round handle to curve, choose Skim, Toss or Lob, and press Throw. The dots are the stick's flight, the paw prints are his run until the first bounce, and the shade is what the hedges hide from him. Under the garden is the replay, which you can drag through. Hint gives away a winning throw in two steps, Share copies a link to your garden and throw, and `?` has the rules and the keys.

| Head | Going out, he runs | Coming back, he runs |
|-|-|-|
| Dash | at the stick, which he can see over a hedge while it's high | nowhere, since he's carrying it |
| Hunch | to where it will land next, until it stops | to your hand, which no hedge hides |
| Snuffle | to each place that it has touched, skipping any that he can't see | over those places in reverse, ending at the porch |

The brief doesn't say how he gets home, so the last column is this page's choice. So are these:

- Snuffle is nearly twice as strong as either of the others. Hedges and the fence bounce the stick, and the dog slides along them.
- He gives up after a second of getting nowhere, once there are no bounces to wait for, or after 30 seconds in all.
- A weed is worth 100, a tulip costs 150, and bringing the stick back is worth 200. If he's back, you get one bone for any weed, two for all of them, and three if he spared every tulip too.
- The garden grows back for each throw. A throw counts once you've watched or skipped to its end, and the browser keeps your best.

## The rules that it keeps

**Proved,** for every garden and throw, of the calls that return:

- At each tick the body moves by the sum of the pulls of the heads that see their cues. If a hedge or the fence leaves no room for that step, he ends up somewhere that has room. That he slides there, and doesn't jump, is only tested.
- A head that has lost its cue adds no pull, and with no head pulling he stays where he is.
- Going out, Dash pulls at the stick unless a hedge hides it. Hunch only pulls toward a landing that's still to come, and Snuffle only toward ground that the stick has already touched, and neither through a hedge. That each picks the right landing or mark, and doesn't ignore one, is only tested.
- The list of stretches that a replay lane is drawn from covers every tick, and says "pulling" at just the ticks when that head saw its cue.
- He only gets the stick from within reach of it, and is only home if he has it at the porch. If the porch is clear of hedges, he's never in one.
- A plant is in the trampled list once if one of his steps passed within 24 cm of it, at the first tick that one did, and otherwise not at all. The score is counted from that list, plus 200 if he's home.
- Three bones are given just when he's home with every weed and no tulip, and adding a throw to the records never lowers one.

Those proofs take the geometry on trust: the distance from a line to a place or to another line, which decides what's hidden, crossed or in a hedge, and the length and direction of a pull. That's tested, by examples and against sampling.

**Checked on every call:** a wild garden is only offered once its hint has been played and has earned three bones. A test grows all 999.

**Only tested:** the stick's flight, that the nine gardens can be won, dragging and keys, links, saving, and all that's drawn. Page tests read back the score, the lanes and the canvas's pixels. Nothing tests how the sounds sound.

## Where things are

All of the code is in site/src.

- rules/ has the game, with no vars or views. Start at heads.stet and chase.stet, whose laws are in laws.stet.
- game.stet has the throw that's being lined up, and playback.stet the one that's being watched.
- paint/ draws on the canvas, and views/ is the rest of the page.

The page uses Stet's look, icons, dialog, toasts, tooltips and shortcuts. It leaves out widgets/tabs, since Wild is an action and arrowing past a garden would throw away the replay, extra/data_table, since the score is a three-line sum with no columns to sort, and extra/zoomable, since the whole garden is always in view and a drag aims.
