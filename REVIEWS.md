# Reviews

## 2027-01-08, of b55adfa

I drove the built page in Chromium and printed it to PDF. Everything below has the usual limits, and starts from an empty job.

These found nothing wrong:

- Fixed scales at their edges, with locks, offers, Undo and printing the changed sheets.
- 400 random edits of the sample through its forms, 167 of them amendments. After each, a check of my own went over margins, gaps, lettering, links, fixed scales, locks, marks and the list of changes.
- Replacing a job and getting it back, a second tab locking the sheet of an open form, a job stored by an earlier version, and full storage, which gets a warning.
- Odd numbers in the form, and quotes in a pasted list.
- Pasting 999 figures, which took 2 s, or 7 s if they're small. Thirty PNGs of 4.5 MB saved to a file in 6 s, and opened in a fresh browser in 18 s.

### Bugs, worst first

**1. A pasted list is read against its own heading, and lettering falls below the minimum.** Paste these rows from a spreadsheet, so with tabs between the cells:

    Figure  Width  Height  Scale  Lettering
    1       170    200     100    4
    2       170    200     100    4
    3       170    200     100    4

- Right: refuse it, or take the lettering from the column that's headed so. SPEC.md lets no lettering fall below the minimum, and README.md says that a line that could mean two things is refused. 4 mm lettering needs 80%, and so three sheets.
- Seen: it's accepted with no warning. Each figure gets lettering of 100 mm and the title "4". All three go on one sheet, at 67%, 48% and 47%, where 4 mm numerals are 2.7, 1.9 and 1.9 mm. The summary says "Smallest numerals 47 mm".
- Likewise, the heading `Figure, Width (mm), Height (mm), Lettering (points)` over `1, 170, 200, 14` gives lettering of 14 mm, though the same with `(pt)` is refused. `Width [in]`, `Height [in]` and `Lettering [in]` are read as millimetres too.

**2. A PNG that has an orientation tag is printed out of shape.** Attach a PNG of 1200 × 800 pixels, at 10,000 to the metre, with an `eXIf` chunk whose Orientation is 6. That's a quarter turn, as a camera or a photo viewer may record it. Enter 3.2 mm lettering, and save.

- Right: the drawing keeps its shape, either as 80 × 120 mm or unturned as 120 × 80 mm. Or else the file is refused. README.md refuses a stretch of over 1%, and SPEC.md lets no lettering fall below the minimum.
- Seen: the form takes 120 × 80 mm, and says "100%, with 3.2 mm numerals". On the screen and in the PDF, the drawing is turned and then stretched to fill that outline. A 60 mm circle comes out 90 mm wide and 40 mm high, so upright 3.2 mm numerals would be 2.1 mm. Nothing warns of it.

**3. A damaged PNG prints as a blank, and Print doesn't ask.** Take a PNG of that size with no such tag, and overwrite its bytes 80 to 279, which are inside its `IDAT` chunk, with zeros. Attach it, enter 3.2 mm lettering, save, and press Print.

- Right: the file is refused, as one that's cut short is, or Print names the figure. README.md says that the print buttons name each figure whose artwork is absent or not loaded, and SPEC.md that each figure appears.
- Seen: it's accepted, and Print asks nothing. The screen and the PDF have the caption under empty paper, with no drawing, dashed outline or notice.

**4. A sheet is turned sideways for little or no gain.** README.md says that a sheet is turned if its figures only fit that way, or if that makes its lettering about a fifth larger. So both of these should be upright.

- Paste `1, 240, 150, 6` and `2, 260, 380, 6`, and have the two share a scale. Both are at 64%, and FIG. 1's sheet is sideways, though the figure is only 153.6 mm wide. With "Never turn it sideways" ticked, it's upright at the same 64%.
- Paste `1, 171, 60, 3.3` and `2, 50, 50, 4`. Their sheet is sideways, with both at 100%. With that box ticked, it's upright with FIG. 1 at 99% and FIG. 2 at 100%.

### For the owner to decide

README.md names each of these gaps. I tried them, and they could hurt.

- **A cleared scale can change later, on an unrelated edit.** Paste `1, 100, 80, 4` and `2, 170, 240, 4`. Fix FIG. 1 at 150%, lock its sheet, clear the field, and unlock the sheet. Giving FIG. 2 a title then takes FIG. 1 to 100%. The sheet is listed as redrawn, but README.md also says that a title lists no sheet.
- **An older job's stretched artwork prints without a word.** A file with square artwork in a 170 × 115 mm outline opens with no warning, and Print doesn't name that figure. Should it?
- **The browser's own Print command doesn't ask** about missing artwork. The paper does say "Artwork not loaded".
- **Narrow artwork can be refused at its own size.** A PNG of 43 × 300 pixels at 300 dpi fills in 3.6 × 25.4 mm, and the form then demands a height of 25.1 mm.

I couldn't bring about the slow search for sheets to reopen that README.md warns of. Linking the scales of sixty figures on 51 locked sheets got its offer in 0.1 s.
