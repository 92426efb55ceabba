# Fetch for Three Heads

This is a puzzle that you play in a browser. You throw one stick from the porch for a dog whose three heads chase it in different ways. The aim is to use their disagreement to make him trample the weeds, spare the tulips and come back. There are nine gardens laid out by hand and 999 wild ones, and you can make your own and send it to a friend.

## Make a first throw

The game is written in Stet, whose pages are experimental, and it has only been tried in Chromium. Start it from this folder:

    stet run --watch

Then open <http://127.0.0.1:8080/?garden=1&throw=680_200_0_toss>, which lines up a winning throw in the first garden, and press Throw. The dog runs over all three weeds. He's home at 5.8 s, with a score of 500 and three bones.

For a throw of your own, drag the target to aim and the round handle to curve, and choose Skim, Toss or Lob. The dots are the stick's flight, the paw prints are his run until the first bounce, and the shade is what the hedges hide from him. Under the garden is the replay, which you can drag through. Hint gives away a winning throw in two steps, Share copies a link to your garden and throw, and `?` shows the rules and the keys.

## What's proved, and what's only tested

`stet prove` proves the claims in the code, and `stet test` runs the tests, many of them in Chromium. The names in bold are sections of [the rules](#the-rules).

These are proved for every garden and throw, unless the code crashes:

- **The heads** go by their rules at every tick. Snuffle never goes by ground that the stick hasn't yet touched.
- **The dog** moves, slides and takes the stick by his rules. If the porch is clear of hedges, he's never in one or over the fence.
- **The end** always comes, at the first tick that the rules allow, and with the right verdict. It's never before the first bounce. Unless his time is up, he never gives up within a second of being 6 cm or more away, or of having a bounce to wait for. So he's only stuck on the way home, or never gets to the stick, if he has spent the last second within 6 cm of where he ends.
- **The score,** the bones and the list of trampled plants are just as the rules say. A replay holds the whole chase for its garden and throw, and each head's lane is right at every tick.
- **Links** read back as they were written: a throw, a numbered or wild garden's id, and a homemade garden with its hint. Two gardens share an id just when they're the same garden.
- **The limits** hold in every draft and homemade garden, with no rounding, and a layout is refused only if it breaks one. A layout is the same however it was built.
- **Sharing** is only of gardens whose hint earns three bones, and no other homemade link opens. Any change but a flip loses the draft's win, a winning throw becomes its hint, and any other throw leaves it as it was.
- **Flip** works on every layout, mirrors each piece and the throw, and keeps or loses the win by its rules. Flipping twice gives back the same layout and throw.
- **Saving** works out the right values. Adding a result, or merging two sets of records, gives each garden the better of the two and nothing else. A draft's text reads back as the same draft and win. Only recording a throw, saving the draft and muting can write to the browser's storage.

Hints are checked on every call. A wild garden's hint is played before the garden is offered, and a homemade one's before a link opens, or a saved or flipped draft keeps its win. That the search for a wild garden ends isn't proved, but a test grows all 999.

The rest is only tested:

- The proofs take the geometry on trust. That's the distance from a line to a place or to another line, which decides what's hidden, crossed or in a hedge, and the length and direction of a pull. It's tested by examples and against sampling. The heads' strengths, that he slides and doesn't jump, and where he stops in a corner are tested too.
- The proofs hold for whatever path the stick takes, and only say that its marks are on that path, on the ground and in order, with one for each hop. Tests cover where it flies and bounces, and that it touches the ground nowhere else. They also show that no straight throw down the middle leaves a mark inside a hedge, for all 2,910 in gardens 8 and 9, and at a single hedge of generated length and angle.
- He gives up when he'd have got back less than once in 1,000, over 12,000 throws in gardens 4 to 9. Each of the nine gardens can be won.
- Old links and records keep their meaning. The tests hold fingerprints of all 999 wild gardens, of 120 throws in each of the nine and of 120 among crossed hedges, and a homemade link's spelling. A change to the physics or the generator fails them, and shouldn't be met by recording them again.
- Tests turn layouts into gardens and back, and find a copy of each of the 1,008 gardens within the limits. They check that a refusal names the right limit, that two links are refused when cut short at any length, and that the fullest garden's code is under 700 characters.
- No proof says that anything is really saved, or that one save never erases another. Two tabs are tested against a plain model while the storage fills and empties.
- No proof covers the page. Tests show that it throws what you lined up, draws the right tick and lanes, gives each verdict's words, and records a throw at its end and under its own garden. They read back the score, the bones and the canvas's pixels. They try the address, each tool by mouse, touch and keys, Undo, Redo, Share's lock, and Flip with its aim and its warning.
- Some rules are `tested claim`s, which are checked after each event of a page test. The replay is of the garden that's open, and never plays while you aim, edit or read the help. The draft is called unsaved just when it is. A lost win is only warned of while Share is locked and there's a step to undo.
- In 13 sizes of window, the garden fits, no text overlaps and the help opens at its top. Swipes are tested with Chromium's emulated touch, and not on a real phone. Which events get a sound is tested, but nothing tests how they sound.

## The rules

SPEC.md is the owner's short description of the game. These rules fill in what it leaves open, such as how the dog gets home. A place is given as (across, out) in centimeters, from the left of the garden and from the porch. A tick is a sixtieth of a second.

### The heads

| Head | Going out, he runs | Coming back, he runs |
|-|-|-|
| Dash | at the stick, which he can see over a hedge while it's high | nowhere, since he's carrying it |
| Hunch | to where it will land next, until it stops | to your hand, which no hedge hides |
| Snuffle | to each place that the stick has touched, skipping any that he can't see | over those places in reverse, ending at the porch |

- A head "can't see" just when a hedge hides his cue. A head that has lost his cue adds no pull.
- Snuffle pulls toward the first mark in view that he has yet to sniff, and "can't see" when all of those are hidden. He's done with a mark, and with any that he skipped, once he has been within 30 cm of it.
- Snuffle is nearly twice as strong as either of the others.

### The dog

- At each tick he moves by the sum of the pulls, if there's room. With no head pulling, he stays where he is.
- He slides along hedges and the fence. A step over the fence ends at the nearest place inside it, and a step into a hedge ends beside that hedge, if there's room there.
- He takes the stick as soon as it has landed, is within 30 cm of him and is no more than 20 cm up. He never drops it.

### The stick

- Hedges are 55 cm high. They and the fence bounce the stick, though a fast one can get a little way into a hedge first.
- A curving stick may swing out over the fence on its first hop. If it hits a hedge while it's out there, it comes back inside in one tick.
- A stick that drops on a hedge tumbles off the nearer side, even if only rounding makes it nearer. Exactly on the middle line of a hedge that runs straight away from the porch, which is straight up the screen, it tumbles to the thrower's right.
- The stick can lodge between hedges, or between a hedge and the fence.

### The end

- He's home when he has the stick within 22 cm of the porch.
- He gives up once he has been less than 0.5 cm from where he is now for the last second, or less than 6 cm for the last three, or after 30 seconds in all. A stretch only counts if he had no bounces to wait for from its start, because he had the stick or it had stopped.
- So a few throws give up though he'd have got back in the end, such as `?garden=5&throw=186_130_-5_toss`. That's about 1 random throw in 6,000 in gardens 4 to 9, which have the hedges.
- If he ends without the stick, and it has stopped less than 17 cm from a hedge's middle line, the verdict is "The stick is stuck in a hedge." Otherwise, if he isn't home at 30 seconds, it's "He ran out of time.", with or without the stick. If he gives up sooner, he's stuck on the way home, or he never got to the stick.

### The score

- A plant is trampled once, at the first tick that one of his steps passes within 24 cm of it. The trampled plants are listed in order of time, and grow back for each throw.
- A weed is worth 100, a tulip costs 150, and bringing the stick back is worth 200.
- If he's back, you get one bone for any weed, two for all of them, and three if he spared every tulip too.
- A throw counts only once you've watched or skipped to its end. It's lost if you throw again, change garden or reload before then.
- In the replay, each head's lane shows when he was pulling and when he couldn't see.

### The controls

- A swipe that scrolls the page does nothing else. So a finger on the Curve slider or the lanes only acts once it lifts or moves sideways. A finger on the garden aims or edits, and doesn't scroll.
- Opening the help pauses the chase.
- A key that's held acts once, unless it aims or curves.

### Links

- A garden's id always means the same garden, and a throw always plays the same way there, so old links and records stay true.
- A homemade link opens "A Homemade Garden", which plays like a wild one and leaves your draft alone. Share there passes on your lined-up throw, as in a wild one.
- The same layout is the same garden with one record, whatever its hint, the order of its pieces or the end that a hedge was drawn from.
- A homemade link is refused with a message if it's cut short or unreadable, breaks a limit, or has a hint that doesn't earn three bones. The page then opens as it would with no link.

### Making a garden

- Make opens your one draft. "Edit a copy" replaces it with the garden that's open, rounded to whole centimeters, and Clear empties it.
- The tools are Weed, Tulip, Hedge, Move, Stretch, which moves a hedge's end, and Remove. By keyboard, the arrows move a cross over the garden and Space uses the tool there. While you edit, his whole route for the lined-up throw is drawn.
- A drag may pass anywhere, and is judged where it's let go. One that ends where it began is no change.
- A hedge's end that's dragged to within a few pixels of its other end meets it. The keys are exact.
- Undo and Redo cover every change to the layout, and a drag is one step.
- Edit and Try switch between editing and throwing, and keep your aim. The draft earns no record and has no Hint, and an edit discards the replay.

### The limits

- A garden has at most 8 hedges, 12 weeds and 40 tulips.
- Plants and hedges' ends stand on whole centimeters, from 40 to 860 across and 0 to 484 out.
- Every plant, and all of each hedge's middle line, is at least 60 cm from the porch. Every plant is at least 20 cm from each other plant and each middle line.
- Hedges may touch and cross. Two may lie exactly on each other, and count as two.
- An edit that would break a limit, such as a drag past the fence, changes nothing, and the page says which limit.

### Sharing

- Share is locked until a throw that counts has earned three bones in exactly this layout. The latest winning throw is the hint.
- Any copy, or any change but a flip, locks it again. A win belongs to a step of the draft, and comes back with Undo and Redo. Changing the layout back by hand, or copying the very same garden, has to be won again.
- The link has at most 2,000 characters, and lines up the opening throw. Its hint is in hex, which hides it from a glance but not from someone who tries.

### Flip

- Flip, or F, mirrors the draft and the lined-up throw left to right about the porch, while editing or throwing. The throw gets the opposite target and curve, and keeps its height. A flip is one step, and undoing or redoing it mirrors the lined-up throw again.
- If the layout is its own mirror image, only the lined-up throw changes. That keeps the replay, as any change of aim does, and anything that there was to redo. It still ends a drag.
- Any other won draft stays won if its mirrored hint earns three bones, and that's then its hint. An unwon draft stays unwon.
- A chase doesn't always go the same in a mirror. A stick on a hedge's middle line tumbles right either way, the order of hedges counts where they meet, and rounding may differ. That has to stay so, for old links to play as they did.
- So if the mirrored hint falls short, the draft is flipped, Share is locked, and the page warns why. Undo brings the win back, and flipping again doesn't.
- The warning stays until an Undo, an edit or a win. It shows again when that flip is redone, unless it has been won since.

### Saving

The browser keeps your records, and your draft with its win, but not the steps to undo. All of its tabs share them.

- Each garden's record is the best score and the most bones from any tab.
- A record that can't be saved stays in its tab. That tab's next throw that counts, even in the draft, saves them all if there's room. Each throw that can't save them says so, until you dismiss that or they're saved.
- A reload stays in the draft. A saved draft that can't be read opens empty, and one whose win doesn't earn three bones opens with Share locked.
- An edit or a win in one tab clears the others' steps to undo, and any replay of the draft there. An edit also ends their drags.
- If the draft can't be saved, the page says so and editing goes on. The next edit saves it all if there's room.
- If another tab saves the draft first, this tab follows it, and says that its own unsaved changes were replaced. That message stays until it's dismissed, and isn't shown if the other tab saved the very same draft. Clearing the browser's storage doesn't replace unsaved changes.
- A browser that's killed can lose its latest saves. It also has no lock, so two tabs that save within a few milliseconds can lose one of those saves.

## Where things are

All of the code is in site/src, with each file's tests beside it. The page's tests share helpers.tests and rules/samples.tests. `stet release` writes the site to site/dist.

| Files | What they hold |
|-|-|
| rules/ | The game, with no vars or views. Start at heads.stet and chase.stet, whose laws are in laws.stet. The draft's rules start at layout.stet, limits.stet, homemade.stet and steps.stet. |
| app.stet, commands.stet | The page, and its keyboard shortcuts. |
| address.stet, game.stet | Where the page opens, and the garden that's open now. |
| aim.stet, playback.stet | The throw that's being lined up, and the one that's being watched. |
| draft.stet, editor.stet | The draft with its steps to undo, and the edit that's under way. |
| progress.stet, saved_draft.stet | Saving the records and the draft, both through saving.stet. |
| sound.stet, words.stet | The sounds, and how numbers and refusals are written. |
| paint/ | Drawing on the canvas. |
| views/ | The rest of the page. stage.stet passes the garden's pointers and keys to throw_mode.stet or edit_mode.stet. |

The page uses Stet's look, icons, dialog, toasts, tooltips, shortcuts and extra/undo. It leaves out widgets/tabs, since Wild is an action and arrowing past a garden would throw away the replay. It leaves out extra/data_table, since the score is a three-line sum with no columns to sort, and extra/zoomable and extra/gestures, since the whole garden always fits the window and a drag aims or edits. The warning of a lost win and the notice of unsaved records aren't toasts, since each has to go as soon as it's untrue, and a plain toast can't be taken back.
