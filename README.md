# Patent Drawing Sheets

A web page that arranges a patent application's figures on as few sheets as it can, in figure order, with their smallest numerals still readable. It has no server, so the drawings never leave the browser. It's written in Stet, whose pages are experimental, and has only been tried in Chromium.

    stet run --watch    # serves it at http://127.0.0.1:8080
    stet test --scripts # the scripts need node and chromium
    stet prove

## Using it

It opens on a sample of thirty figures. **Job** starts your own, and saves or opens it as a file. The dialog says when it's reading one, and Cancel, Escape or a click outside stops that file from opening.

1. Enter the office's paper, margins and minimum lettering under **Limits**.
2. **Add figure** takes a width, a height, the smallest lettering, and the views that it shares a sheet or a scale with. It can also [fix the figure's scale](#fixing-a-scale), and it shows where the figure will land as you type. You can also paste a list from a spreadsheet, and link several views at once under **Figures**.
3. **Lock** the sheets that the attorney has approved.
4. Add a late figure, either as 7A, or as a new 8 that renumbers the rest. The unlocked sheets are redone, and each changed sheet is listed until you **Mark as sent**.
5. If locks are in the way, **Amend the approved sheets**, as [below](#amending-approved-sheets).
6. **Print** all the sheets or the changed ones, at 100%, or download the placements for a drawing program.

Text that's left in **Same sheet as** or **Same scale as** counts as picking a figure, if it's just another figure's number, such as "2", "7a" or "FIG. 2". That's the number as the list shows it, before any renumbering that the form asks for. Any other text stops the save, with a message that names the field.

A figure is drawn from the PNG that you attach. Until then it has a made-up sketch in a dashed outline, whose numerals are their true size. A sketch is only for the screen. On paper, even by the browser's own Print command, such a figure has just its dashed outline, the words "No artwork" and its caption. The page's print buttons ask first, and name each figure on the sheets being printed whose artwork is absent, not loaded, unusable or blank.

A PNG is refused, with the reason, if it has over 280 million pixels, if its picture data is damaged, or if the browser can't draw all of it. A4 at 1200 dpi has 139 million, and A3 has 278. The form then keeps what it had. A job that already has such artwork still opens, and the figure has a dashed outline and the words "Artwork unusable" until that's replaced. A sound PNG that would leave the paper wholly white is accepted, and is only named as blank.

A PNG with an orientation tag is turned or mirrored as that says, and a quarter turn swaps its width and height. It's refused if browsers may not follow the tag: one that comes after the picture data, is repeated, damaged or oddly written, or disagrees with the shape that this browser draws. Only the `eXIf` chunk counts as a tag. In an older job, such artwork is unusable. So is any that a quarter turn puts out of shape, until it's attached again.

Attaching or replacing artwork sets the width and height to the size that the PNG states, if it states one. A side that's outside 0.1 to 10,000 mm is left blank. The lettering is emptied too, unless the PNG states a size within 1% of both the old width and the old height, or the form had neither. Files can state the wrong size, so you may type another afterwards, and your word is then taken.

The form and a pasted list both refuse a height that's over 1% from the one that suits the artwork at that width, and give that height, to the nearest 0.1 mm. A job that was saved with such a figure still opens and prints with no question, unless an orientation tag is the cause, and its other figures can be edited. For artwork that's under about 5 mm wide or 10 mm high, rounding can put even its stated size over that 1%.

A change that can't be arranged is refused with the reason, so the sheets on show are always a complete set. A pasted line that could mean two things, such as "1, 80,5, 60, 4", is refused too. A form can't be saved once another tab has changed the figure or the limits that it shows.

A pasted list may have a heading, which is refused unless its second, third and fourth columns have these names, in this order. Capitals and spaces don't matter.

| Column | Known names |
|-|-|
| Second | Width, W, Figure width |
| Third | Height, H, Figure height |
| Fourth | Lettering, Lettering height, Letter height, Smallest lettering, Numeral height, Text height |

A name may be followed by "mm", "millimetres" or "millimeters", with or without "in", and by nothing else. That unit may be in round or square brackets, or come after a slash, an underscore or, in a spreadsheet's cell, a comma. The other columns may have any name that doesn't contain "cm", "centimet", "inch", or "in" or "pt" in brackets.

Typing is slow with hundreds of small figures, since each keystroke redoes the sheets. That takes about 0.1 s for thirty figures, and about 1 s for 300 small ones. An offer to amend 998 locked sheets takes about 0.5 s, and 3 s to accept. Choosing the sheets to reopen is an exact search, which can take seconds or longer if one change sets forty or more against each other through many different links.

Each PNG is checked again whenever the page opens, and isn't loaded until then. That takes about 0.1 s for one of 1.5 million pixels, and 1 s for A4 at 1200 dpi.

## Fixing a scale

**Fixed scale (%)** in a figure's form takes a whole number from 10 to 400. Blank lets the page choose, and new figures and those of older jobs are blank. The table shows it as in "85%, fixed". It's saved with the job, and stays with the figure through renumbering and pasted measurements.

- **The figure is drawn at exactly that percentage** of its entered size, even above the largest scale in Limits, and so is every view that shares its scale. It may still be turned. The set has the fewest sheets that allow it, and other figures grow as usual.
- **A scale that can't be arranged is refused,** with a reason that names the figure and the scale. It may be too large for a sheet, or for views that share one. It may put the figure's lettering, or a linked view's, below the minimum. Or a linked view may be fixed at another. The same goes for a later change to a figure, a link or the limits, since a fixed scale never gives way.
- **On a locked sheet,** fixing a figure at its present scale needs no amendment, and nor does clearing the field. Neither marks the sheet or lists it. Another scale gets the offer, which reopens that sheet and any other that has a linked view.
- **Clearing the field** on an unlocked sheet lets the figure and its linked views find their own scale again, even if their sheets have been sent.

## Amending approved sheets

A change that's refused only because of locks comes with an offer, **Amend the approved sheets**. It names the sheets that would be amended in place and those that would be reopened, by their present numbers, says why each is reopened, and gives the new count of sheets. Accepting makes the whole change, as one step of Undo. A change that couldn't be arranged even with nothing locked gets no offer, and its refusal gives that cause.

- **Amended in place.** The sheet stays locked, and each figure keeps its place, scale and direction. Figures may get new numbers, artwork or lettering. A renumbered figure's caption has its new full size, centred 3 mm under it.
- **Reopened.** A sheet is unlocked and redone only if it gains or loses a figure, a figure's width or height changes, a figure is fixed at another scale, or staying would break one of the rules below. New paper, margins or caption height reopen every locked sheet. As few are reopened as can be. Among choices of equally few, the earliest sheet on which they differ stays locked.
- **Approval.** Locking a sheet approves it. It shows **Approve again** just while its figures' numbers, artwork or lettering differ from when it was last locked or approved, and the summary counts such sheets. The mark is saved with the job, and is never printed. Unlocking drops it, and Mark as sent doesn't. In a job from an earlier version, each locked sheet is approved.
- **The list of changes** calls a sheet "recaptioned" if only its figures' numbers differ, and perhaps its "3/12". It ends with "Renumbered figures", if there are any, for correcting the application's text.
- **What never prints** needs no amendment, and neither marks a sheet nor lists it. That's a figure's title, its kind of sketch, "Never turn it sideways" on an upright sheet, and whether the scale that it has is fixed.

## The rules

The rules that are checked are stated in [promises.stet](site/src/rules/promises.stet), which shares no function or size with the code that it judges. All the checks and proofs below share three gaps.

- **They go by the measurements that the page has taken in.** Reading those from a form, a pasted list or a PNG is only tested. Nothing checks the entered lettering against the artwork.
- **They're about each figure's and caption's rectangle.** That the ink keeps to the margins and the gap too is only tested. The browser is made to draw each PNG as it's attached or loaded, but that this finds every one that would print blank or out of shape is only tested.
- **They're about the code behind the screen.** That each button and form makes the right change, and that the result is saved, shown and printed truly, is only tested.

[REVIEWS.md](REVIEWS.md) has the bugs that have been found in those gaps, and says which are still open.

### Checked as the page runs

These are checked on every arrangement, and on every job that's loaded. It's proved that the check passes exactly the sets that keep them, and that no set can skip it.

- Each figure appears exactly once, and the sheets are in figure order.
- Each figure and its caption are inside the margins, below the sheet's number, and at least the entered gap from every other figure and caption. None overlaps another, even with no gap.
- An outline is its figure's size at its scale, rounded up to 0.1 mm, and a caption has its full size.
- No lettering falls below the entered minimum, and that includes captions.
- Views linked by scale have one scale, and views linked by sheet are on one sheet.
- A figure that has to stay upright is never turned.
- A figure with a fixed scale is at that scale.

These are checked on every redo, also by proved checks.

- Every locked sheet keeps its figures, scales, positions, paper and margins, and its record of what was approved. Of what prints, only its "3/12" may change.
- On every other sheet, each caption is straight under its own figure and at most 3 mm from it, with nothing between them. Each figure and its caption are wholly above or wholly to the left of every later one, as the sheet is read. A job that was edited by hand can have a stray caption or a sheet out of order, and still open, with a warning.

An amendment gets these proved checks in place of a redo's.

- Each locked sheet is reopened, amended in place or untouched, just as the offer has it, and no other sheet becomes locked.
- A sheet that stays locked keeps its paper, margins and direction, and its record of what was approved. Each figure keeps its place, size and scale, and its caption too unless it's renumbered.
- A sheet that's unlocked, or has a new caption, keeps the rules above on captions and order.

If the search ever failed a check, that redo or amendment would panic and its sheets wouldn't be used. That this never happens is only partly proved, as below, and otherwise tested.

### Proved outright

Arranging:

- A figure's least scale is the smallest whole percentage at which its lettering reaches the minimum.
- A sheet's layout has each of its figures once and in order, and turns none that has to stay upright.
- A sheet keeps the rules on margins, gaps, sizes, captions and order, under any limits, if it's given suitable scales. Those are scales that fit its layout, keep all lettering at or above the minimum, and match any that are fixed. That the search picks such scales is only tested.
- Given which groups of consecutive figures fit on a sheet, no way of dividing the figures uses fewer sheets. Finding those groups is only tested.
- A fixed figure's outline is that percentage of its entered size, to within 0.1 mm. This rests on the checks above.

Locks and changes:

- A redo that's refused changes nothing, and locking or unlocking a sheet moves nothing.
- Once changes are tracked, a sheet is listed exactly when it has changed since tracking began, or since Mark as sent. It has changed if its figures' numbers, measurements, artwork, scales or places differ, if its paper, margins or "3/12" do, or if a figure that it has or had is renumbered. What the list says about it, the listing of withdrawn sheets, and "Renumbered figures" are only tested.
- A sheet needs approval exactly when it's locked, and a figure's number, artwork or lettering differs from what was approved. Locking or unlocking it starts that afresh. Given the checks above, no redo or amendment can change one of those three and leave the sheet locked and unmarked.

Editing:

- Linking views links them all and breaks no other link, and unlinking frees just those that were chosen.
- Choosing a figure's partners links it to each of them, and can only break links to its old partners. That this or linking joins nothing more, and what becomes of a partner that's dropped, are only tested.
- The figure's form links it to each figure that's picked, and to the one whose number is left typed. No other text there can be saved, and such a number is always understood. Reading a number, and that the form holds what its fields show, are only tested.
- Renumbering loses no figure, and changes nothing about one but its number. That it keeps their order and closes the gaps is only tested.
- Renumbering and pasting change no link, and removing a figure breaks just its own. None of those changes the limits, and nor does linking or a figure's form.
- Pasting loses no figure, and changes no fixed scale. The form only leaves a figure's scale free if that field is blank.
- Attaching artwork gives the form the size that the file was found to state. The lettering is kept only if that size is within 1% of the old width and height, or the form had neither.
- Neither the form nor a pasted list can give a figure a height that's over 1% from the one that suits its artwork's shape, as the page found it. The height that a refusal suggests is only tested.
- Limits only accepts a gap over 3 mm. With such a gap, each caption is nearer to its own figure than to any other, unless its sheet was edited by hand. An older job may have a narrower gap. That Limits accepts every wider one is only tested.
- The page can always find an unused id for a new figure, even in a job whose ids were edited by hand. That each new figure is given that id is only tested.

Printing:

- The page's buttons only print if no artwork was found missing, or you've answered yes to a question. Finding what's missing, and the question's words, are only tested. The browser's own Print command doesn't ask.

### Only tested

- **The count of sheets, and refusing only when it has to.** These are compared with a slow model that works out its own sizes, on up to 14 figures and on sessions of 30 edits, with random limits, links, locks and earlier sets, and in the sessions fixed scales too. A refusal that's only due to a lock has to name a locked sheet, and that of a fixed scale has to name its figure and the scale.
- **That a job with no fixed scale is arranged as before.** Forty generated sessions have to give the same sheets, refusals and causes of reopening as they did in the last version without fixed scales.
- **Which sheets an amendment reopens, and when one is offered.** These are compared with a slow model that tries every choice of sheets to keep, on sessions of 20 edits. So are the count of sheets, the centring of new captions, and the room for their tails. The causes that an offer gives are only tested by examples.
- **What's drawn and printed.** Artwork, captions and sheet numbers are measured in Chromium. [print.mjs](site/test/print.mjs) prints one job to PDF on each paper, another that has every kind of sketch, and one that has been amended. It measures the pages, the places of artwork and captions, and the height of the lettering, and accounts for every line and word, so that no sketch is among them. [ink.mjs](site/test/ink.mjs) finds each figure's pixels on full sheets, in two fonts. A real printer hasn't been tried.
- **Faulty and tagged PNGs.** [any_png.mjs](site/test/any_png.mjs) gives the page about sixty, in the form and in a job's file, and compares each figure that Print doesn't name with the drawing that it should have, pixel by pixel. [artwork.mjs](site/test/artwork.mjs) prints tagged ones and A4 at 1200 dpi to PDF.
- **That nothing changes the job once it's cancelled.** [cancel.mjs](site/test/cancel.mjs) cancels a file of 60 MB, and [cancel_anytime.mjs](site/test/cancel_anytime.mjs) each dialog that reads a file, at several stages and while the page is busy.
- **A pasted list's heading,** on generated ones whose columns' meanings and units are known.
- How far figures grow, when a sheet is turned, leaving unlocked sheets alone, reading the forms and pasted lists, saving, and finding the jobs that can't be read. [crash.mjs](site/test/crash.mjs) kills the browser to see that the job outlasts that.

## Where the spec was silent

- Outlines are rectangles, so a small figure never tucks into the empty corner of a large one.
- "As few as it can" means among layouts made by cutting a sheet in two again and again, with earlier figures above or to the left. That covers rows, columns and mixtures of them. Pinwheel layouts aren't sought.
- Figure order is never broken to spare a locked sheet. A late figure that falls between two figures on one is refused, with a button to unlock that and an offer to reopen it. Likewise, two views that share a sheet bring along those between them.
- A locked sheet's "3/12" may change, and the sheet is then listed as renumbered.
- A hand-edited job with a stray caption, or a sheet out of order, opens with a warning and an offer to redo the sheet. If that's locked, it can be amended in place, but new numbers reopen it unless they put it right.
- A new caption that ends in J or Q needs the same room for its tail as on a new sheet. New numbers may change the order of a locked sheet's figures, if it still reads in order.
- A new caption is centred to the nearest 0.1 mm. A figure that gets its approved number back gets its approved caption back exactly.
- In an offer, sheets that are reopened for the same kind of cause share a line, which then names no figure. Enter in a field never accepts an offer. The buttons that unlock one sheet are still there, folded away if there are over three.
- A fixed scale doesn't outrank the minimum lettering or a link. Only the figure whose field is filled in says "fixed" in the table, and not the views that share its scale.
- A figure that's cleared while its sheet is locked keeps its scale, even one above the largest. It may take another at the first redo after that sheet is unlocked.
- Two figures with no artwork can print alike. If one takes the other's number, their sheets are still listed.
- Limits refuses a gap of 3 mm or less, since a caption is 3 mm from its own figure. A job that was saved with such a gap still opens, and its figures can be edited, but its other limits can only be changed along with the gap.
- Among sets with the fewest sheets, it prefers to change few sheets, then to turn few, and then to fill them evenly. Figures then grow into the spare room, smallest lettering first, up to the largest scale. One whose lettering is too small is enlarged past that, unless its scale is fixed.
- All the figures on a sheet stand the same way. A sheet is turned if its figures only fit that way, or if that makes its lettering about a fifth larger.
- Lengths are to a tenth of a millimetre, scales are whole percentages, and figures are numbered 1 to 999 with an optional letter.
- The browser keeps one job. Attached artwork stays in its storage until the site's data is cleared. So does a saved job that can't be read. The warning offers that as a download, exactly as it was stored, and so does the **Job** menu for as long as the browser has it. If there are several, the menu has each. Such a text is the `job` field of a saved file, so a mended one opens as `{"version":1,"artwork":[],"job":…}`.

## The code

| In site/src | |
|-|-|
| rules/ | Figures, limits and sheets, the promises, their checks and the harms that they rule out, and the list of changes |
| layout/ | The search, which starts in arrange.stet. Amendments are in in_place.stet and staying.stet |
| sketch/ | The stand-in drawings |
| job.stet, desk.stet, unreadable.stet | A job, the page's saved state with its undo, and the saved jobs that can't be read |
| pictures.stet, png_check.stet | The artwork that's stored, and whether each PNG will print |
| app.stet, views/ | What's on the screen |

It uses Stet's look, data_table, zoomable, undo, uploads, icons, dialog, toasts, tabs, menus, tooltips, shortcuts and MultiSelect. It leaves out sortable, since a figure's place is its number, which the application's text cites and a stray drag shouldn't change. It leaves out panes, since the sheets scroll and print with the page, beside a list that needs no resizing. And it leaves out diff_view, which compares text and not sheets.
