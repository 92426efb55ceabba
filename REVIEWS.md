# Reviews

## 2027-01-09, after Flip

Places are (across, out). Each bug was seen on the page, in Chromium. "Storage is full" is the test browser's `set_storage_full`.

### Bugs, worst first

**1. After one failed save, a tab can stop saving records, with no new warning.**

- **Input.** In tab A, with storage full, open `?garden=1&throw=680_200_0_toss`, throw and skip. Free the storage, and dismiss the notice. In tab B, win `?garden=2&throw=400_190_8_toss`. Back in A, win garden 3 by its hint, and reload.
- **Right answer.** Garden 3 has 600 and three bones, since there's room and "the browser keeps your best". If it can't be saved, the page says so.
- **What it did.** A showed "Best 600, 3 bones" and no notice. After the reload, garden 3 was "Not tried yet". Only garden 2's record was ever saved. If the first notice isn't dismissed it stays up, and later throws are lost just the same.

**2. After one failed save, a tab's next edit erases another tab's saved draft.**

- **Input.** In tab A, with storage full, plant a weed at (100, 440) in an empty draft. Free the storage. In tab B, open the draft and plant tulips at (600, 340), (650, 340) and (700, 340), which are saved. Back in A, plant a weed at (200, 440).
- **Right answer.** The tulips are kept, or can be got back. README.md says that tabs share the draft, and that an edit in one clears the others' steps to undo.
- **What it did.** A never showed the tulips, and kept its steps to undo. Its second weed left both tabs and the saved draft with two weeds and no tulips. B gave no warning, and Undo brings the tulips back in neither tab.

**3. Where hedges touch side by side, the stick runs along inside them and stays there.**

- **Input.** In an empty draft, draw hedges from (435, 200) to (435, 400) and from (465, 200) to (465, 400). Keep the opening aim, choose Lob, and throw.
- **Right answer.** The stick ends on the grass. README.md says that hedges may touch, and that a stick that drops on one tumbles off. The owner had the same thing mended as a fault in garden 8.
- **What it did.** It landed in the leaves at (450, 300), and stopped in them at (450, 384), where no head can see it. "He never got to the stick", at 5.5 s.
- **Also.** The opening toss stays inside hedges from (300, 250) to (600, 250) and from (300, 280) to (600, 280). So did 251 of 20,000 random flights there, and 117 of 20,000 with one hedge by the fence, from (845, 100) to (845, 400). None did in the 1,008 given gardens. A cure would change how some homemade links play, which the owner has promised against.

### For the owner to decide

- **Flip can lose a win, though the ticket says that it keeps it.** README.md says so, and so does the page. Take a weed at (467, 204) and hedges from (350, 200) to (550, 300) and from (350, 300) to (550, 200). A toss at (440, 280), curved 1 right, wins it. Flip locks Share, and the mirrored throw misses the weed. Flipping back leaves it locked, so after a reload the win is gone. A hedge down the middle does the same: a weed at (483, 296), a hedge from (450, 200) to (450, 400), and a straight lob at (450, 250). It's rare: a copy of each of the 1,008 gardens, won by its hint, kept its win.
- **That warning doesn't follow Undo and Redo.** After Undo has brought the win back, it still says "Win it again to share it, or Undo" for the rest of its 12 seconds. Redo locks Share again without it.
- **A win in one tab clears another's steps to undo, and its replay,** though nothing was edited. If that tab had just used "Edit a copy" or Clear, the draft that it replaced is gone.
- **He can give up when he'd have got back,** as the owner has allowed. `?garden=5&throw=186_130_-5_toss` is "stuck" at 6.6 s. Among random homemade hedges it was 31 throws in 60,000, about three times README.md's rate for gardens 4 to 9.

### Tried, and found right

- 360 random flips, edits, throws, Undos and Redos, against a plain model of the steps and the aim. F and Undo with the focus on a slider or a disabled button. The help opened in the middle of a drag. Double clicks on "Edit a copy". 64 flips of the fullest garden.
- Links that are empty, badly escaped, overflowing, or 800 pieces long, and pieces on each side of the porch's, the plants' and the fence's limits.
- The page's time, score and plants for 40 throws in wild gardens, against a separate count of the plants on his route.
- 36,000 throws in copies of the nine gardens, which all ended the same way in the mirror. 60,000 among random hedges, where no slide took him even 0.02 cm further than he was pulled.
- Full storage in a single tab, and saved records that are cut short.
