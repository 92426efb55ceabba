# Fetch for Three Heads

A puzzle on a 2D canvas. You throw one stick from the porch for a dog whose three heads chase it in different ways, and use their disagreement to make him trample the weeds, spare the tulips and come back. There are nine gardens laid out by hand and 999 wild ones, and you can make your own and send it to a friend.

It's written in Stet, whose pages are experimental. It has only been tried in Chromium.

    stet run --watch    # serves it at http://127.0.0.1:8080
    stet prove          # proves the claims
    stet test           # runs the tests, many of them in Chromium
    stet release        # writes the site to site/dist

## How to play

Drag the target to aim and the round handle to curve, choose Skim, Toss or Lob, and press Throw. The dots are the stick's flight, the paw prints are his run until the first bounce, and the shade is what the hedges hide from him. Under the garden is the replay, which you can drag through. Hint gives away a winning throw in two steps, Share copies a link to your garden and throw, and `?` has the rules and the keys.

| Head | Going out, he runs | Coming back, he runs |
|-|-|-|
| Dash | at the stick, which he can see over a hedge while it's high | nowhere, since he's carrying it |
| Hunch | to where it will land next, until it stops | to your hand, which no hedge hides |
| Snuffle | to each place that it has touched, skipping any that he can't see | over those places in reverse, ending at the porch |

The brief doesn't say how he gets home, so the last column is this page's choice. So are these:

- On the way home, no hedge hides your hand from Hunch.
- "The ground it has touched", in the brief, is the ground that the stick has touched.
- Snuffle is nearly twice as strong as either of the others. He's done with a mark, and with any that he skipped, once he has been within 30 cm of it.
- Hedges are 55 cm high. They and the fence bounce the stick, and the dog slides along them. A fast stick can get a little way into a hedge first. A curving stick may swing out over the fence on its first hop. If it hits a hedge while it's out there, it comes back inside in one tick.
- A stick that drops on a hedge tumbles off the nearer side. Exactly on the middle line of one that runs straight away from the porch, which is straight up the screen, it tumbles to the thrower's right. One that's off that line, if only by rounding, falls to that side.
- The stick can lodge between hedges, or between a hedge and the fence. If he ends without it, and it has stopped less than 17 cm from a hedge's middle line, the verdict is "The stick is stuck in a hedge."
- He takes the stick once it has landed, when it's within 30 cm of him and no more than 20 cm up. He's home when he has it within 22 cm of the porch.
- He gives up once he has been less than 0.5 cm from where he is now for the last second, or less than 6 cm for the last three, or after 30 seconds in all. A stretch only counts if he had no bounces to wait for from its start: he had the stick, or it had stopped.
- That rule has a limit: a few throws give up though he'd have got back in the end, such as `?garden=5&throw=186_130_-5_toss`. It's about 1 random throw in 6,000 in gardens 4 to 9, which have the hedges.
- When he isn't home at 30 seconds, the verdict is "He ran out of time.", with or without the stick. The verdict for a lodged stick comes first.
- A weed is worth 100, a tulip costs 150, and bringing the stick back is worth 200. If he's back, you get one bone for any weed, two for all of them, and three if he spared every tulip too.
- The garden grows back for each throw. A throw counts only once you've watched or skipped to its end, so it's lost if you throw again, change garden or reload before then. The browser keeps your best.
- Each garden keeps any tab's best score and bones. A record that can't be saved stays in its tab, and that tab's next throw that counts, even in the draft, saves them all if there's room. Each throw that can't save them says so, until you dismiss that or they're saved.
- A browser that's killed can lose its latest saves, of records or of the draft.
- A swipe that scrolls the page does nothing else. So a finger on the Curve slider or the lanes only acts once it lifts or moves sideways. A finger on the garden aims or edits, and doesn't scroll.
- Opening the help pauses the chase. A key that's held acts once, unless it aims or curves.
- A garden's id always means the same garden, and a throw always plays the same way there, so old links and records stay true.

## Making a garden

Make opens your one draft, and "Edit a copy" replaces it with the garden that's open, rounded to whole centimeters. You add, move and remove weeds, tulips and hedges, and move a hedge's ends, while his whole route for the lined-up throw is drawn. Clear empties the draft, and Flip mirrors it. Undo and Redo cover all of those, and a drag is one step.

- **Limits.** A garden has at most 8 hedges, 12 weeds and 40 tulips. Plants and hedges' ends stand on whole centimeters, from 40 to 860 across and 0 to 484 out. Every plant, and all of each hedge's middle line, is at least 60 cm from the porch. Every plant is at least 20 cm from each other plant and each middle line. Hedges may touch and cross. An edit that would break a limit changes nothing, and the page says which.
- **Trying.** You switch between editing and throwing, and keep your aim. The draft earns no record and has no Hint, and an edit discards the replay.
- **Sharing.** Share is locked until a throw that you've seen to its end has earned three bones in exactly this layout. Any copy, or any change but a flip, locks it again, and Undo unlocks it. The latest winning throw is the hint. The link has at most 2,000 characters, and lines up the opening throw.
- **Flipping.** Flip, or F, mirrors the draft and the lined-up throw left to right about the porch, while editing or throwing. A won draft stays won, with the mirror of its hint. Undoing or redoing a flip mirrors the lined-up throw again. If the layout is its own mirror image, only the lined-up throw changes.
- **When a flip can't keep the win.** A chase doesn't always go the same in a mirror: a stick on a hedge's middle line tumbles right either way, the order of hedges counts where they meet, and rounding may differ. A shared garden's hint must earn three bones, and old links must play as they did. So if the mirrored hint falls short, the draft is flipped, Share is locked, and the page warns why. Undo brings the win back, and flipping again doesn't. The warning stays until an Undo, an edit or a win, and shows again when that flip is redone, unless it has been won since.
- **Opening.** The link opens "A Homemade Garden", which plays like a wild one and leaves your draft alone. The same layout is the same garden with one record, whatever its hint and however it was built. A link that's cut short or unreadable, breaks a limit, or has a hint that doesn't earn three bones is refused with a message, and the page opens as it would with no link.
- **Keeping.** The browser keeps the draft and its win, but not the steps to undo. A saved draft that can't be read opens empty. If it can't be saved, the page says so, editing goes on, and the next edit saves it all if there's room. But what's saved wins: if another tab saves the draft first, this tab follows it, and says that its own unsaved changes were replaced.

The tools under the garden are Weed, Tulip, Hedge, Move, Stretch and Remove, and Edit and Try switch between editing and throwing. By keyboard, the arrows move a cross over the garden and Space uses the tool there. `?` has the rest. These are this page's choices:

- A win belongs to a step of the draft, and comes back with Undo and Redo. Changing the layout back by hand, or copying the very same garden, has to be won again.
- Flipping a layout that's its own mirror image keeps the replay, as any change of aim does, and anything that there was to redo. It still ends a drag.
- A drag may pass anywhere, and is judged where it's let go. Past the fence it's refused, like any other broken limit, and one that ends where it began is no change.
- A hedge's end that's dragged to within a few pixels of its other end meets it. The keys are exact. Two hedges may lie exactly on each other, and count as two.
- The hint is in the link in hex, which hides it from a glance but not from someone who tries. Share in a homemade garden that you've opened passes on your lined-up throw, as in a wild one.
- Tabs share the draft. An edit or a win in one clears the others' steps to undo, and any replay of the draft there. An edit also ends their drags.
- The message that unsaved changes were replaced stays until it's dismissed. It isn't shown if the other tab saved the very same draft. Clearing the browser's storage doesn't replace them.
- A reload stays in the draft. If its saved win doesn't earn three bones, the layout opens with Share locked.

## The rules that it keeps

**Proved,** for every garden and throw, unless the code crashes. A tick is a sixtieth of a second.

- **Moving.** At each tick the body moves by the sum of the pulls of the heads that see their cues, if there's room. A head that has lost its cue adds no pull, and with no head pulling he stays where he is. If the porch is clear of hedges, he's never in one or over the fence.
- **Sliding.** A step over the fence ends at the nearest place inside it, and a step into a hedge ends beside that hedge, if there's room there. That he slides there and doesn't jump is only tested, and so is where he stops in a corner.
- **The heads.** At every tick, each head goes by the table above. Going out, Dash has the stick for his cue and Hunch the very next landing, and each "can't see" just when a hedge hides it. Snuffle pulls toward the first mark in view that he has yet to sniff, and "can't see" just when all of those are hidden. He never goes by ground that the stick hasn't yet touched.
- **The stick.** He takes it at the first tick that it has landed and is in reach, never sooner, and never drops it.
- **The end.** Every chase ends, at the first tick that he's home or gives up by the rules above. That's never before the first bounce, or after 30 seconds. Before 30 seconds, he never gives up within a second of being 6 cm or more away, or of having a bounce to wait for.
- **The verdict.** A chase ends with the stick stuck in a hedge, or with him out of time, just when the rules above say so. He's only stuck on the way home, or never gets to the stick, if he has been within 6 cm of where he ends for the last second. The words that the page gives for each are only tested.
- **The replay.** A replay holds the whole chase for the garden and the throw that it was given. Each head's lane covers every tick, and says "pulling" or "can't see" at just the ticks when that was so.
- **Plants.** A plant is in the trampled list once if one of his steps passed within 24 cm of it, at the first tick that one did, and otherwise not at all. The list is in order of time.
- **Score and bones.** The score is 100 for each weed that he crossed, less 150 for each tulip, plus 200 if he's home. No bones, one, two and three are each given just as the rules above say.
- **Records.** Adding a result never lowers a record, raises it only to that result, and leaves other gardens' alone. Merging a tab's unsaved records with the saved ones gives each garden the higher score and the more bones of the two, and adds nothing else. Only recording a throw, saving the draft and muting can write to the browser's storage.
- **Links.** A throw, and the id of a numbered or wild garden, each read back as they were written, so no two of those gardens share an id.
- **Limits.** Every draft and homemade garden is within the limits, with no rounding. A layout is refused only if it breaks one. That the page names the right limit is only tested.
- **Homemade gardens.** Every one that can be shared or opened has a hint that earns three bones. Its code in a link reads back as the same layout and hint. Two have the same id just when they have the same layout, and none has the id of a numbered or a wild garden. The order of the pieces, and the end that a hedge was drawn from, make no difference to a layout.
- **The draft.** Any edit that changes the layout, apart from a flip, loses its win. A throw that didn't earn three bones in that layout leaves the draft as it was, and one that did becomes its hint. The text that's written for a draft reads back as the same draft and win.
- **Flipping.** Every layout can be flipped. That mirrors each piece, and adds or drops none. A mirrored throw has the opposite target and curve, and the same height. Flipping twice gives back the same layout and throw, though not always the win. A draft that's its own mirror image is unchanged. Any other keeps its win just when its mirrored hint earns three bones, and that's then its hint. An unwon draft stays unwon.

**Where those proofs stop:**

- They take the geometry on trust: the distance from a line to a place or to another line, which decides what's hidden, crossed or in a hedge, and the length and direction of a pull. That's tested, by examples and against sampling. So are the heads' strengths, by examples.
- They hold for whatever path the stick takes. It's proved that the marks that Snuffle follows are on that path, on the ground and in order, with one for each hop. Where it flies and bounces, and that it touches the ground nowhere else, are only tested.
- Turning a layout into the garden that's played, and a garden into its copy, is only tested. So is that a link that's cut short is refused, at every length of two links, and that the fullest garden's code is under 700 characters.
- They cover the rules, and not the page that uses them. That the page throws what you lined up, draws the right tick and lanes, and records a throw at its end and under its own garden, is only tested.
- They don't say that a record or a draft is really saved, or that one save never erases another. That's only tested, with two tabs against a plain model while the storage fills and empties. The browser has no lock, so two tabs that save within a few milliseconds can still lose one of those saves.

**Checked on every call:** a wild garden is only offered once its hint has been played and has earned three bones. That the search for one ends isn't proved, but a test grows all 999. A homemade garden's hint is likewise played before a link opens, and before a saved or flipped draft keeps its win.

**Only tested,** besides what's named above:

- That links and records keep their meaning. The tests hold a fingerprint of all 999 wild gardens, and of how 120 throws turn out in each of the nine. They also hold a homemade link's spelling, and 120 throws among crossed hedges. A change to the physics or the generator fails them, and shouldn't be met by recording them again.
- That he seldom gives up when he'd have got back: less than once in 1,000, over 12,000 throws in gardens 4 to 9.
- That no straight throw down the middle leaves a mark inside a hedge: all 2,910 in gardens 8 and 9, and the same throws at a single hedge of generated length and angle.
- That the replay is always of the garden that's open, and never plays while you aim, edit or read the help. That the draft is called unsaved just when it is, and that a lost win is only warned of while Share is locked and there's a step to undo. Those are `tested claim`s, which are checked after each event of a page test.
- That a copy of each of the 1,008 gardens is within the limits.
- What each tool does, by mouse, touch and keys, and Undo, Redo, Share's lock, two tabs and a full disk.
- That Flip, and undoing or redoing it, mirrors the throw that's lined up, and that the page says when a flip loses the win, and for how long.
- That a swipe from the controls only scrolls, with Chromium's emulated touch and not on a real phone.
- That the garden fits the window, no text overlaps and the help opens at its top, in 13 sizes of window.
- That the nine gardens can be won, dragging and keys, the address, saving, and all that's drawn. Page tests read back the score, the bones, the lanes and the canvas's pixels. Which events get a sound is tested, but nothing tests how they sound.

## Where things are

All of the code is in site/src.

- rules/ has the game, with no vars or views. Start at heads.stet and chase.stet, whose laws are in laws.stet.
- game.stet has the throw that's being lined up, and playback.stet the one that's being watched.
- progress.stet keeps the records, draft.stet the draft, and editor.stet the edit that's under way. The draft's rules start at rules/layout.stet and rules/homemade.stet.
- paint/ draws on the canvas, and views/ is the rest of the page.

The page uses Stet's look, icons, dialog, toasts, tooltips, shortcuts and extra/undo. It leaves out widgets/tabs, since Wild is an action and arrowing past a garden would throw away the replay, extra/data_table, since the score is a three-line sum with no columns to sort, and extra/zoomable and extra/gestures, since the whole garden always fits the window and a drag aims or edits. The warning of a lost win and the notice of unsaved records aren't toasts, since each has to go as soon as it's untrue, and a plain toast can't be taken back.
