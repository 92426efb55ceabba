# Reviews

## 2027-01-09, after Flip

Places are (across, out). Each bug was seen on the page, in Chromium. "Storage is full" is the test browser's `set_storage_full`.

### Bugs, worst first

**1. After one failed save, a tab can stop saving records, with no new warning.**

- **Input.** In tab A, with storage full, open `?garden=1&throw=680_200_0_toss`, throw and skip. Free the storage, and dismiss the notice. In tab B, win `?garden=2&throw=400_190_8_toss`. Back in A, win garden 3 by its hint, and reload.
- **Right answer.** Garden 3 has 600 and three bones, since there's room and "the browser keeps your best". If it can't be saved, the page says so.
- **What it did.** A showed "Best 600, 3 bones" and no notice. After the reload, garden 3 was "Not tried yet". Only garden 2's record was ever saved. If the first notice isn't dismissed it stays up, and later throws are lost just the same.

**2. After one failed save, a tab's next edit erases another tab's saved draft.**

- **Input.** In tab A, with storage full, plant a weed at (100, 440) in an empty draft. Free the storage. In tab B, open the draft and plant tulips at (600, 340), (650, 340) and (700, 340), which are saved. Back in A, plant a weed at (200, 440).
- **Right answer.** The tulips are kept, or can be got back. README.md says that tabs share the draft, and that an edit in one clears the others' steps to undo.
- **What it did.** A never showed the tulips, and kept its steps to undo. Its second weed left both tabs and the saved draft with two weeds and no tulips. B gave no warning, and Undo brings the tulips back in neither tab.

**3. Where hedges touch side by side, the stick runs along inside them and stays there.**

- **Input.** In an empty draft, draw hedges from (435, 200) to (435, 400) and from (465, 200) to (465, 400). Keep the opening aim, choose Lob, and throw.
- **Right answer.** The stick ends on the grass. README.md says that hedges may touch, and that a stick that drops on one tumbles off. The owner had the same thing mended as a fault in garden 8.
- **What it did.** It landed in the leaves at (450, 300), and stopped in them at (450, 384), where no head can see it. "He never got to the stick", at 5.5 s.
- **Also.** The opening toss stays inside hedges from (300, 250) to (600, 250) and from (300, 280) to (600, 280). So did 251 of 20,000 random flights there, and 117 of 20,000 with one hedge by the fence, from (845, 100) to (845, 400). None did in the 1,008 given gardens. A cure would change how some homemade links play, which the owner has promised against.

### For the owner to decide

- **Flip can lose a win, though the ticket says that it keeps it.** README.md says so, and so does the page. Take a weed at (467, 204) and hedges from (350, 200) to (550, 300) and from (350, 300) to (550, 200). A toss at (440, 280), curved 1 right, wins it. Flip locks Share, and the mirrored throw misses the weed. Flipping back leaves it locked, so after a reload the win is gone. A hedge down the middle does the same: a weed at (483, 296), a hedge from (450, 200) to (450, 400), and a straight lob at (450, 250). It's rare: a copy of each of the 1,008 gardens, won by its hint, kept its win.
- **That warning doesn't follow Undo and Redo.** After Undo has brought the win back, it still says "Win it again to share it, or Undo" for the rest of its 12 seconds. Redo locks Share again without it.
- **A win in one tab clears another's steps to undo, and its replay,** though nothing was edited. If that tab had just used "Edit a copy" or Clear, the draft that it replaced is gone.
- **He can give up when he'd have got back,** as the owner has allowed. `?garden=5&throw=186_130_-5_toss` is "stuck" at 6.6 s. Among random homemade hedges it was 31 throws in 60,000, about three times README.md's rate for gardens 4 to 9.

### Tried, and found right

- 360 random flips, edits, throws, Undos and Redos, against a plain model of the steps and the aim. F and Undo with the focus on a slider or a disabled button. The help opened in the middle of a drag. Double clicks on "Edit a copy". 64 flips of the fullest garden.
- Links that are empty, badly escaped, overflowing, or 800 pieces long, and pieces on each side of the porch's, the plants' and the fence's limits.
- The page's time, score and plants for 40 throws in wild gardens, against a separate count of the plants on his route.
- 36,000 throws in copies of the nine gardens, which all ended the same way in the mirror. 60,000 among random hedges, where no slide took him even 0.02 cm further than he was pulled.
- Full storage in a single tab, and saved records that are cut short.

## 2027-01-09, a second look

This one used the site that `stet release` builds, in Chromium on the real clock, with emulated touch. The three bugs above weren't tried again, and the code hasn't changed since.

### Bugs

**1. On a phone, scrolling the page can change the throw, or stop the chase.** It's a small one, and a plain slider in Chromium does the same.

- **Input.** On a 390 by 664 touch screen, open `?garden=5&throw=712_138_-7_toss`. Throw is at the bottom edge, and the garden can't be scrolled by. Put a finger near the right end of the Curve slider, away from its thumb, and swipe straight up by 200 pixels. Then throw. In a page test, that's `finger_down(css("#curve"), 197, 12)` and `finger_move(css("#curve"), 197, -188)`.
- **Right answer.** The page scrolls, the curve is still 7 left, and he earns 700 and three bones. The player only scrolled, and on the garden itself a touch that the browser takes over puts the aim back.
- **What it did.** The page scrolled, and the curve became 9 right. The throw earned 200 and one bone.
- **Also.** During that link's chase, a swipe up that began near the right end of the three lanes scrolled the page, jumped the replay from 0.4 s to 7.3 s, and left it paused. The lanes are 96 pixels tall, and lie on the way down to the score. Both happen at 390 by 844 too.

### For the owner to decide

- **A browser that's killed loses its latest records and edits, with no warning.** Gardens 1, 2 and 3 were won about 7 seconds apart, and Chromium was killed 20 seconds after the last. Only garden 1's record came back. In another run, four of six weeds were gone from the draft. A normal restart lost nothing. That's how the browser's storage works, and `stet doc PAGES.Saving` describes a kind that outlasts a crash.
- **Remove can take the tulip behind the one that's pressed.** With tulips at (300, 200) and (300, 225), press the nearer one's red flower at (300, 215). The further one goes. The flower's tip does the same when they're 35 cm apart. Undo brings it back.
- **Back doesn't return to a homemade garden.** After opening its link, press Make, and the address is replaced. The garden can only be reached again by finding the link.
- **A damaged link to a given garden gets no message.** `?garden=5&throw=712_138_-7_to` lines up the opening throw, so a friend may take that for the one that was sent. `?garden=10&throw=800_450_8_toss` lines that throw up in garden 1.
- **The curve's round handle can be off the canvas,** as in `?garden=1&throw=800_450_8_toss`, which a drag of the handle can reach. The slider still works.
- **A double tap on Hint gives away the whole throw,** and replaces the player's own aim.

### Tried, and found right

- All 999 wild gardens on the page: Hint, "Aim for me", Throw, Skip and "Edit a copy". Each gave 700 and three bones, all 999 records were saved, and the slowest opened in 0.4 s. The rules' tests pass as JavaScript too.
- Every throw at the right half of a lawn with no hedges, which is 12.6 million. He always came home, though about 1 in 140 took over 20 seconds.
- 3 million skims among random joined hedges, away from the fence. Just one crossed a middle line, in a tangle of eight. None of 35,754 throws along a hedge that points at the porch left a mark inside it. Of 999,000 throws in wild gardens, none left a mark outside the fence, and three fast skims left one in a hedge's leaves, such as `?garden=wild-48&throw=196_214_10_skim`.
- Storage that's blocked altogether, which the page reports while play and editing go on. A tab that was frozen, or left and come back to, while another edited and won. Another tab's record or muting leaves the steps to undo alone.
- The keys with the help open or a capital letter, and both sliders staying in step with the keys.
- The fullest garden, at 60 frames a second while dragging a hedge and replaying. 300 flips of it left no elements behind.
