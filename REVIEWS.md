# Reviews

Four of the bugs below are still open: the first review's bug 4, and the second's bugs 3, 4 and 5. The others have been fixed. The owner has settled the first review's four questions as README.md has them.

## 2027-01-08, of b55adfa

I drove the built page in Chromium and printed it to PDF. Everything below has the usual limits, and starts from an empty job.

These found nothing wrong:

- Fixed scales at their edges, with locks, offers, Undo and printing the changed sheets.
- 400 random edits of the sample through its forms, 167 of them amendments. After each, a check of my own went over margins, gaps, lettering, links, fixed scales, locks, marks and the list of changes.
- Replacing a job and getting it back, a second tab locking the sheet of an open form, a job stored by an earlier version, and full storage, which gets a warning.
- Odd numbers in the form, and quotes in a pasted list.
- Pasting 999 figures, which took 2 s, or 7 s if they're small. Thirty PNGs of 4.5 MB saved to a file in 6 s, and opened in a fresh browser in 18 s.

### Bugs, worst first

**1. A pasted list is read against its own heading, and lettering falls below the minimum.** Paste these rows from a spreadsheet, so with tabs between the cells:

    Figure  Width  Height  Scale  Lettering
    1       170    200     100    4
    2       170    200     100    4
    3       170    200     100    4

- Right: refuse it, or take the lettering from the column that's headed so. SPEC.md lets no lettering fall below the minimum, and README.md says that a line that could mean two things is refused. 4 mm lettering needs 80%, and so three sheets.
- Seen: it's accepted with no warning. Each figure gets lettering of 100 mm and the title "4". All three go on one sheet, at 67%, 48% and 47%, where 4 mm numerals are 2.7, 1.9 and 1.9 mm. The summary says "Smallest numerals 47 mm".
- Likewise, the heading `Figure, Width (mm), Height (mm), Lettering (points)` over `1, 170, 200, 14` gives lettering of 14 mm, though the same with `(pt)` is refused. `Width [in]`, `Height [in]` and `Lettering [in]` are read as millimetres too.

**2. A PNG that has an orientation tag is printed out of shape.** Attach a PNG of 1200 × 800 pixels, at 10,000 to the metre, with an `eXIf` chunk whose Orientation is 6. That's a quarter turn, as a camera or a photo viewer may record it. Enter 3.2 mm lettering, and save.

- Right: the drawing keeps its shape, either as 80 × 120 mm or unturned as 120 × 80 mm. Or else the file is refused. README.md refuses a stretch of over 1%, and SPEC.md lets no lettering fall below the minimum.
- Seen: the form takes 120 × 80 mm, and says "100%, with 3.2 mm numerals". On the screen and in the PDF, the drawing is turned and then stretched to fill that outline. A 60 mm circle comes out 90 mm wide and 40 mm high, so upright 3.2 mm numerals would be 2.1 mm. Nothing warns of it.

**3. A damaged PNG prints as a blank, and Print doesn't ask.** Take a PNG of that size with no such tag, and overwrite its bytes 80 to 279, which are inside its `IDAT` chunk, with zeros. Attach it, enter 3.2 mm lettering, save, and press Print.

- Right: the file is refused, as one that's cut short is, or Print names the figure. README.md says that the print buttons name each figure whose artwork is absent or not loaded, and SPEC.md that each figure appears.
- Seen: it's accepted, and Print asks nothing. The screen and the PDF have the caption under empty paper, with no drawing, dashed outline or notice.

**4. A sheet is turned sideways for little or no gain.** README.md says that a sheet is turned if its figures only fit that way, or if that makes its lettering about a fifth larger. So both of these should be upright.

- Paste `1, 240, 150, 6` and `2, 260, 380, 6`, and have the two share a scale. Both are at 64%, and FIG. 1's sheet is sideways, though the figure is only 153.6 mm wide. With "Never turn it sideways" ticked, it's upright at the same 64%.
- Paste `1, 171, 60, 3.3` and `2, 50, 50, 4`. Their sheet is sideways, with both at 100%. With that box ticked, it's upright with FIG. 1 at 99% and FIG. 2 at 100%.

### For the owner to decide

README.md names each of these gaps. I tried them, and they could hurt.

- **A cleared scale can change later, on an unrelated edit.** Paste `1, 100, 80, 4` and `2, 170, 240, 4`. Fix FIG. 1 at 150%, lock its sheet, clear the field, and unlock the sheet. Giving FIG. 2 a title then takes FIG. 1 to 100%. The sheet is listed as redrawn, but README.md also says that a title lists no sheet.
- **An older job's stretched artwork prints without a word.** A file with square artwork in a 170 × 115 mm outline opens with no warning, and Print doesn't name that figure. Should it?
- **The browser's own Print command doesn't ask** about missing artwork. The paper does say "Artwork not loaded".
- **Narrow artwork can be refused at its own size.** A PNG of 43 × 300 pixels at 300 dpi fills in 3.6 × 25.4 mm, and the form then demands a height of 25.1 mm.

I couldn't bring about the slow search for sheets to reopen that README.md warns of. Linking the scales of sixty figures on 51 locked sheets got its offer in 0.1 s.

## 2027-01-08, of b2bc67a

The code is as it was for the review above, so its four bugs stand. This time I used Chromium's own mouse and key events, interrupted slow steps, and tried larger files and other limits. Each input below has the usual limits, and starts from an empty job.

These found nothing wrong:

- About 1,300 random steps on A4 and Letter, with other margins, gaps, caption heights and largest scales. Undo and Redo restored each step exactly, the sheets and the list of changes were the same after a reload, and a new title listed no sheet.
- Printing with a dialog or menu open, or in dark mode. Artwork of up to 279 million pixels reached the PDF at its full resolution.
- Ctrl+Z inside a form, going Back to a job that another tab had changed, cancelling a form while it reads a PNG, and killing the browser just after attaching one.
- The placements file, with a sideways sheet and titles that have quotes, a line break or a formula. Saving a job whose title has slashes.

A title of over 255 bytes downloaded no file. I don't count that, since a browser with a window may ask for a shorter name, and mine had none.

### Bugs, worst first

**1. Cancel doesn't stop a file from replacing the job.** Have a saved file that takes a few seconds to open. Mine had thirty PNGs of 1.5 MB, and was 59 MB. Paste six figures and lock a sheet. Choose **Job**, **Open a file…** and that file. The dialog shows no sign of working, so press Cancel or Escape after 2 s. Then press **Add figure**, and start typing.

- Right: the open job stays, since she cancelled before anything had changed.
- Seen: the dialog closes, and her job is still there. About 4 s later the file replaces it, with no message, and the form closes and loses what was typed. Undo brings the job back, but after a reload it's gone for good. A file of 490 MB replaced it too, within a minute of Cancel.

**2. A link that's typed in the form is dropped without a word.** Paste `1, 170, 115, 4` and `2, 170, 300, 4`. Open FIG. 1, type `2` in "Same scale as", press Tab or click another field, and save.

- Right: the two are linked, and both are at 82%, as they are if she presses Enter after the `2`. Or else the form says that no figure has been chosen. SPEC.md has linked views always share one scale.
- Seen: the form goes on showing "Same scale as" with `2` in it, like any field that's filled in, and saves with no warning. There's no link, and the figures are at 100% and 82%.
- "Same sheet as" does likewise. With three figures of `170, 115, 4`, typing `2` for FIG. 3 leaves the sheets as 1 2 | 3, and not 1 | 2 3. So do both fields in **Add figure**.

**3. A job with about 400 MB of artwork can't be saved to a file.** Add 33 figures, each with its own PNG of 12.2 MB. Mine were 4016 × 5669 pixels of grey with some noise, like a scan of 170 × 240 mm at 600 dpi. Choose **Job**, **Save to a file**.

- Right: a file that opens again, or at least a reason and a limit. README.md gives no limit, and the page took each PNG. A file is the only way to keep a job before starting another.
- Seen: after about 8 s the page says "Something went wrong.", and there's no file. The console has an uncaught `RangeError: Invalid string length`. With thirty such figures it saves 490 MB, which opens in 42 s.

**4. A decimal comma in a pasted line is misread if the lettering has a unit or a word after it.** Paste `1, 170, 200,9, 4 mm` and `2, 170, 200,9, 4 mm`, meaning a height of 200.9 mm.

- Right: refuse them. README.md says that a line that could mean two things is refused. `1, 80,5, 60, 4` is, and so is `1, 170, 200, 4 mm`.
- Seen: they're accepted, with lettering of 9 mm and the title "4 mm". Both go on one sheet at 72%, where 4 mm numerals are 2.9 mm, and the summary says "Smallest numerals 6.4 mm".
- Likewise, `1, 80,5, 60, 4 Front view` gives a figure of 80 × 5 mm with 60 mm lettering.

**5. After a harmless change of limits, a late figure redraws sheets that could have stayed.** Paste FIGS. 1 to 12, each `170, 115, 4`, and press **Track changes without locking**. Change the minimum lettering to 3.1 or 3.3 mm. No sheet changes, so the list says "None so far", and there's no **Mark as sent** to press. Now add a FIG. 2A of the same size and lettering.

- Right: 1 2 | 2A | 3 4 | 5 6 | 7 8 | 9 10 | 11 12, with one new sheet and none redrawn. That's what the page gives if Limits is left alone. README.md says that among sets with the fewest sheets, it prefers to change few.
- Seen: 1 2 | 2A 3 | 4 5 | 6 7 | 8 9 | 10 11 | 12. That's seven sheets too, but five are redrawn besides the new one, and the attorney has to look at them again.

### More on the earlier review's bug 3

A PNG needn't be damaged to print as a blank. A sound one of 19843 × 28063 black and white pixels is accepted, and Print asks nothing, but the screen and the PDF have only its caption. That's A4 at 2400 dpi, in a file of 0.5 MB, and A0 at 600 dpi does the same. So a fix that only looks for damage would miss these.
