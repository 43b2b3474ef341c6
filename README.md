# Patent Drawing Sheets

This web page is for a patent illustrator who has to fit numbered figures on drawing sheets. It puts them in order on as few sheets as it can, inside the office's margins and with their smallest numerals still readable. When a late figure arrives, it leaves the approved sheets alone and lists the ones that have changed.

The page has no server, so the drawings never leave the browser. It's written in Stet, whose pages are experimental, and it has only been tried in Chromium. To start it, run this from the project's top, and open http://127.0.0.1:8080.

    stet run --watch

## A first job

A job is the drawings for one application. The page opens on a sample job of thirty figures.

1. Open the **Job** menu, and choose **Start an empty job**. If you've changed the sample, the page asks before it replaces that. The new job has the usual limits, which are A4 paper and lettering of at least 3.2 mm. You would enter another office's under **Limits**.
2. Press **Paste a list**, and paste the four lines below. Each has a figure's number, its width, its height, the height of its smallest lettering, and a title. Lengths are in millimetres. Write any decimals with a point, since [a decimal comma can be misread](#known-limits).

   ```
   1, 180, 220, 4, Front view
   2, 90, 60, 3.5, Pin
   3, 80, 100, 4, Leaf
   4, 250, 120, 4, Section
   ```

3. Press **Add and arrange**, and you get three sheets. Sheet 1 has FIG. 1, sheet 2 has FIGS. 2 and 3, and sheet 3 has FIG. 4. Only sheet 3 is sideways. The **Figures** tab shows that FIG. 1 is at 94%, and that the rest are at 100%.
4. Suppose that the attorney approves sheet 1. On the **Sheets** tab, press **Lock** under that sheet. From now on, the page lists each sheet that changes.
5. Now a late figure arrives. Press **Add figure**, and enter 3A as its number, 60 as its width, 40 as its height and 4 as its lettering. The form shows where it will land. Press **Insert and redo the rest**.
6. Sheet 2 now has FIGS. 2, 3 and 3A, and the other sheets are as they were. **Changed sheets** lists just sheet 2, as redrawn, with "Gains FIG. 3A."
7. Press **Print these** to print that sheet. The page asks first, because its figures have no drawings yet. In a real job, you would click each figure and attach its PNG. For now, press **Print anyway**.
8. Press **Mark as sent**, which empties the list for the next round.

If a lock is ever in the way of a change, the page offers to [amend the approved sheets](#amending-approved-sheets).

## What you can rely on

Some rules are proved for every input, some are checked each time that the page arranges the sheets, and the rest are only tested. The proofs and the checks share three gaps, and the page has four [known bugs](#known-limits).

- **They go by the measurements that the page has taken in.** Reading those from a form, a pasted list or a PNG is only tested. Nothing checks the entered lettering against the artwork.
- **They're about each figure's and caption's rectangle.** That the ink keeps to the margins and the gap too is only tested. The browser is made to draw each PNG as it's attached or loaded, but that this finds every one that would print blank or out of shape is only tested.
- **They're about the code behind the screen.** That each button and form makes the right change, and that the result is saved, shown and printed truly, is only tested.

### What is proved

These are proved of arranging the sheets.

- A figure's least scale is the smallest whole percentage at which its lettering reaches the minimum.
- A sheet's layout has each of its figures once and in order, and turns none that has to stay upright.
- A sheet keeps the rules on margins, gaps, sizes, captions and order, under any limits, if it's given suitable scales. Those are scales that fit its layout, keep all lettering at or above the minimum, and match any that are fixed. That the search picks such scales is only tested.
- Given which groups of consecutive figures fit on a sheet, no way of dividing the figures uses fewer sheets. Finding those groups is only tested.
- A fixed figure's outline is that percentage of its entered size, to within 0.1 mm. This rests on the checks below.

These are proved of locks and changes.

- A redo that's refused changes nothing, and locking or unlocking a sheet moves nothing.
- Once changes are tracked, a sheet is listed exactly when it has changed since tracking began, or since Mark as sent. It has changed if its figures' numbers, measurements, artwork, scales or places differ, if its paper, margins or "3/12" do, or if a figure that it has or had is renumbered. What the list says about it, the listing of withdrawn sheets, and "Renumbered figures" are only tested.
- A sheet needs approval exactly when it's locked, and a figure's number, artwork or lettering differs from when it was last locked or approved. Locking or unlocking it starts that afresh. Given the checks below, no redo or amendment can change one of those three and leave the sheet locked and unmarked.

These are proved of editing and printing.

- Linking views links them all and breaks no other link, and unlinking frees just those that were chosen.
- Choosing a figure's partners links it to each of them, and can only break links to its old partners. That this or linking joins nothing more, and what becomes of a partner that's dropped, are only tested.
- The figure's form links it to each figure that's picked, and to the one whose number is left typed. No other text there can be saved, and such a number is always understood. Reading a number, that the form holds what its fields show, and the reason that it gives for not saving, are only tested.
- Renumbering loses no figure, and changes nothing about one but its number. That it keeps their order and closes the gaps is only tested.
- Renumbering and pasting change no link, and removing a figure breaks just its own. None of those changes the limits, and nor does linking or a figure's form.
- Pasting loses no figure, and changes no fixed scale. The form only leaves a figure's scale free if that field is blank.
- Attaching artwork gives the form the size that the file was found to state, if any. The lettering is emptied, unless that size is within 1% of both the old width and the old height, or the form had neither.
- Neither the form nor a pasted list can give a figure a height that's over 1% from the one that suits its artwork's shape, as the page found it. The height that a refusal suggests is only tested.
- Limits only accepts a gap over 3 mm. With such a gap, each caption is nearer to its own figure than to any other, unless its sheet was edited by hand. That Limits accepts every wider gap is only tested.
- The page can always find an unused id for a new figure, even in a job whose ids were edited by hand. That each new figure is given that id is only tested.
- The page's buttons only print if no artwork was found missing, or you've answered yes to a question. Finding what's missing, and the question's words, are only tested. The browser's own Print command doesn't ask.

### What is checked as the page runs

These rules are stated in [promises.stet](site/src/rules/promises.stet), which shares no function or size with the code that it judges. If the search ever failed a check, that redo or amendment would panic, and its sheets wouldn't be used. That this never happens is only partly proved, as above, and is otherwise tested.

Every arrangement is checked for the following, and so is every job that's loaded. It's proved that the check passes exactly the sets of sheets that keep them, and that no set can skip it.

- Each figure appears exactly once, and the sheets are in figure order.
- Each figure and its caption are inside the margins, below the sheet's number, and at least the entered gap from every other figure and caption. None overlaps another, even with no gap.
- An outline is its figure's size at its scale, rounded up to 0.1 mm, and a caption has its full size.
- No lettering, as it was taken in, falls below the entered minimum. That includes captions.
- Views linked by scale have one scale, and views linked by sheet are on one sheet.
- A figure that has to stay upright is never turned.
- A figure with a fixed scale is at that scale.

A change to the figures, links or limits redoes the unlocked sheets, and proved checks go over that redo too.

- Every locked sheet keeps its figures, scales, positions, paper and margins, and its record of what was approved. Of what prints, only its "3/12" may change.
- On every other sheet, each caption is straight under its own figure and at most 3 mm from it, with nothing between them. Each figure and its caption are wholly above or wholly to the left of every later one, as the sheet is read.

An amendment gets these proved checks in place of a redo's.

- Each locked sheet is reopened, amended in place or untouched, just as the offer has it, and no other sheet becomes locked.
- A sheet that stays locked keeps its paper, margins and direction, and its record of what was approved. Each figure keeps its place, size and scale, and its caption too unless it's renumbered.
- A sheet that's unlocked, or has a new caption, keeps the rules above on captions and order.

### What is only tested

- **The count of sheets, and refusing only when it has to,** are compared with a slow model that works out its own sizes. That's done on up to 14 figures and on sessions of 30 edits, with random limits, links, locks and earlier sets, and in the sessions with fixed scales too. A refusal that's only due to a lock has to name a locked sheet, and that of a fixed scale has to name its figure and the scale.
- **The arrangement of jobs with no fixed scale** is compared with a recorded fingerprint of forty generated sessions, which covers their sheets, refusals and causes of reopening.
- **Which sheets an amendment reopens, and when one is offered,** are compared with a slow model that tries every choice of sheets to keep, on sessions of 20 edits. So are the count of sheets, the centring of new captions, and the room for their tails. The causes that an offer gives are only tested by examples.
- **What's drawn and printed** is measured in Chromium, and no real printer has been tried. [print.mjs](site/test/print.mjs) prints one job to PDF on each paper, another that has every kind of sketch, and one that has been amended. It measures the pages, the places of artwork and captions, and the height of the lettering, and it accounts for every line and word, so that no sketch is among them. [ink.mjs](site/test/ink.mjs) finds each figure's pixels on full sheets, in two fonts.
- **Faulty and tagged PNGs** are tried by [any_png.mjs](site/test/any_png.mjs), which gives the page about sixty, in the form and in a job's file. It compares each figure that Print doesn't name with the drawing that it should have, pixel by pixel. [artwork.mjs](site/test/artwork.mjs) prints tagged ones, and A4 at 1200 dpi, to PDF.
- **Cancelling** has to leave the job alone. [cancel.mjs](site/test/cancel.mjs) cancels a file of 60 MB, and [cancel_anytime.mjs](site/test/cancel_anytime.mjs) cancels each dialog that reads a file, at several stages and while the page is busy.
- **A pasted list's heading** is tested on generated ones, whose columns' meanings and units are known.
- **Any other rule below** is only tested too. That includes how far figures grow, when a sheet is turned, leaving unlocked sheets alone, reading the forms and pasted lists, saving, and finding the jobs that can't be read. [crash.mjs](site/test/crash.mjs) kills the browser to see that the job outlasts that.

## The rules in detail

### Figures and limits

Lengths are to a tenth of a millimetre, and scales are whole percentages. Figures are numbered 1 to 999, with an optional letter. A late figure can go in as 7A, or as a new 8 that renumbers the rest.

A change that can't be arranged is refused with the reason, so the sheets on show are always a complete set. A form can't be saved once another tab has changed the figure or the limits that it shows.

**Limits** takes the office's paper, margins and minimum lettering, along with the gap between figures, the height of captions and the largest scale. The gap has to be over 3 mm, since a caption is that far from its own figure.

### Pasting a list

You can type a list with commas between its cells, or copy it from a spreadsheet. Most lines that could mean two things are refused, such as `1, 80,5, 60, 4`. **But in a list with commas, a decimal comma is misread if the lettering has a unit or a word after it.** `1, 170, 200,9, 4 mm` is taken as 9 mm lettering, so its real numerals can end up below the minimum. Write `1, 170, 200.9, 4` instead.

A list may have a heading, which is refused unless its second, third and fourth columns have these names, in this order. Capitals and spaces don't matter.

| Column | Known names |
|-|-|
| Second | Width, W, Figure width |
| Third | Height, H, Figure height |
| Fourth | Lettering, Lettering height, Letter height, Smallest lettering, Numeral height, Text height |

A name may be followed by "mm", "millimetres" or "millimeters", with or without "in", and by nothing else. That unit may be in round or square brackets, or come after a slash, an underscore or, in a spreadsheet's cell, a comma. The other columns may have any name that doesn't contain "cm", "centimet", "inch", or "in" or "pt" in brackets.

### Linking views

A figure's form takes the views that it shares a sheet or a scale with, and the **Figures** tab links several at once. Since figure order is never broken, two views that share a sheet bring along those between them.

Text that's left in **Same sheet as** or **Same scale as** counts as picking a figure, if it's just another figure's number, such as "2", "7a" or "FIG. 2". That's the number as the list shows it, before any renumbering that the form asks for. Any other text stops the save, with a message that names the field.

### How the sheets are chosen

- Outlines are rectangles, so a small figure never tucks into the empty corner of a large one.
- "As few sheets as it can" means among layouts made by cutting a sheet in two again and again, with earlier figures above or to the left. That covers rows, columns and mixtures of them, but not pinwheels.
- Among sets with the fewest sheets, the page prefers to change few sheets, then to turn few, and then to fill them evenly. The first of those is lost while the limits differ from the ones that changes are tracked from, which is a [known limit](#known-limits).
- Figures then grow into the spare room, smallest lettering first, up to the largest scale. One whose lettering is too small is enlarged past that, unless its scale is fixed.
- All the figures on a sheet stand the same way. A sheet is turned if its figures only fit that way, or if the page reckons that its lettering will be about a fifth larger. The real gain [can be little or none](#known-limits).

### Fixing a scale

**Fixed scale (%)** in a figure's form takes a whole number from 10 to 400. A blank lets the page choose, and a new figure's is blank. The scale is saved with the job, and stays with the figure through renumbering and pasted measurements. The table shows it as in "85%, fixed", but only for the figure whose field is filled in.

- The figure is drawn at exactly that percentage of its entered size, even above the largest scale in Limits, and so is every view that shares its scale. It may still be turned. The set has the fewest sheets that allow it, and other figures grow as usual.
- A fixed scale never gives way, and it doesn't outrank the minimum lettering or a link. So one that can't be arranged is refused, with a reason that names the figure and the scale. It may be too large for a sheet, or for views that share one. It may put the figure's lettering, or a linked view's, below the minimum. Or a linked view may be fixed at another. A later change to a figure, a link or the limits is refused in the same way.
- Fixing a locked figure at another scale gets the offer to amend, which reopens that sheet and any other that has a linked view.
- Clearing the field on an unlocked sheet lets the figure and its linked views find their own scale again, even if their sheets have been sent. On a locked sheet the figure keeps its scale, even one above the largest. It may take another at the first redo after that sheet is unlocked.

### Locking and approving

Locking a sheet approves it. While it [needs approval again](#what-is-proved), it shows **Approve again** with a button to approve it, and the summary counts such sheets. The mark is saved with the job, and is never printed. Unlocking drops it, and Mark as sent doesn't.

A change to what never prints needs no amendment, and neither marks a sheet nor lists it. That's a figure's title, its kind of sketch, "Never turn it sideways" on an upright sheet, and whether the scale that it has is fixed.

Figure order is never broken to spare a locked sheet. So a late figure that falls between two figures on one is refused, until that sheet is unlocked or reopened.

### Amending approved sheets

A change that's refused only because of locks comes with an offer, **Amend the approved sheets**. Accepting it makes the whole change, as one step of Undo, and Enter in a field never accepts it. There's also a button to unlock each sheet that's in the way, and those are folded away if there are over three. A change that couldn't be arranged even with nothing locked gets no offer, and its refusal gives that cause.

The offer names the sheets that would be amended in place and those that would be reopened, by their present numbers. It says why each is reopened, and gives the new count of sheets. Sheets that are reopened for the same kind of cause share a line, which then names no figure.

- **A sheet that's amended in place** stays locked, and no figure on it moves. Figures may get new numbers, artwork or lettering. New numbers may change their order, if the sheet still reads in order.
- **A renumbered figure's caption** has its new full size, and is centred 3 mm under it, to the nearest 0.1 mm. One that ends in J or Q needs the same room for its tail as on a new sheet. A figure that gets its approved number back gets its approved caption back exactly.
- **A sheet is reopened,** which is to unlock and redo it, only if it gains or loses a figure, a figure's width or height changes, a figure is fixed at another scale, or staying would break one of [the checked rules](#what-is-checked-as-the-page-runs). New paper, margins or caption height reopen every locked sheet. As few are reopened as can be. Among choices of equally few, the earliest sheet on which they differ stays locked.

### The list of changes

Changes are tracked from the first lock, or from **Track changes without locking**. Each changed sheet is then listed until you press **Mark as sent**.

A sheet is "renumbered" if only its "3/12" has changed, which can happen to a locked one too. It's "recaptioned" if only its figures' numbers differ, and perhaps its "3/12". Two figures with no artwork can print alike, but if one takes the other's number, their sheets are still listed. The list ends with "Renumbered figures", if there are any, for correcting the application's text.

### Artwork

A figure is drawn from the PNG that you attach. Until then it has a made-up sketch in a dashed outline, whose numerals are their true size.

**Attaching or replacing artwork** sets the width and height to the size that the PNG states, if it states one. A side that's outside 0.1 to 10,000 mm is left blank. The lettering usually has to be entered again, [as above](#what-is-proved). Files can state the wrong size, so you may type another afterwards, and your word is then taken.

**A height that would stretch the artwork by over 1% is refused,** by the form and by a pasted list. Each gives the height that suits that width, to the nearest 0.1 mm. For artwork that's under about 5 mm wide or 10 mm high, rounding can put even its stated size over that 1%.

**A PNG is refused,** with the reason, if it has over 280 million pixels, if its picture data is damaged, or if the browser can't draw all of it. The form then keeps what it had. A4 at 1200 dpi has 139 million pixels, and A3 has 278 million. A sound PNG that would leave the paper wholly white is accepted, and is only named as blank when you print.

**A PNG with an orientation tag** is turned or mirrored as that says, and a quarter turn swaps its width and height. Only the `eXIf` chunk counts as a tag. The file is refused if browsers may not follow its tag. That's one that comes after the picture data, is repeated, damaged or oddly written, or disagrees with the shape that this browser draws.

### Printing

You can print all the sheets or just the changed ones, at 100%. The **Job** menu also downloads the placements, for a drawing program.

A sketch is only for the screen. On paper, even by the browser's own Print command, such a figure has just its dashed outline, the words "No artwork" and its caption. The page's print buttons ask first, and name each figure on the sheets being printed whose artwork is absent, not loaded, unusable or blank.

### Saving and opening

The browser keeps one job. Attached artwork stays in its storage until the site's data is cleared. The **Job** menu opens a job from a file, and saves one to a file unless it has [about 400 MB of artwork](#known-limits). The dialog says when it's reading a file, and Cancel, Escape or a click outside stops that file from opening.

A saved job that can't be read also stays until the site's data is cleared. The warning offers it as a download, exactly as it was stored, and so does the **Job** menu for as long as the browser has it. If there are several, the menu has each. Such a text is the `job` field of a saved file, so a mended one opens as `{"version":1,"artwork":[],"job":…}`.

### Older jobs, and jobs edited by hand

A job still opens in each of these cases.

- If it has no record of approvals, each locked sheet is approved. If it has no fixed scales, those fields are blank.
- If its gap is 3 mm or less, its figures can be edited, but its other limits can only be changed along with the gap.
- If it has a PNG that would now be refused, that figure has a dashed outline and the words "Artwork unusable" until the PNG is replaced. So has a figure whose artwork a quarter turn puts out of shape, until that's attached again.
- If it has artwork that's stretched for any other reason, it prints with no question, and its other figures can be edited.
- If it has a stray caption or a sheet out of order, it opens with a warning and an offer to redo that sheet. If the sheet is locked, it can be amended in place, but new numbers reopen it unless they put it right.

## Known limits

These four are bugs.

1. **A decimal comma in a pasted line can put numerals below the minimum.** `1, 170, 200,9, 4 mm` is read as 9 mm lettering with the title "4 mm". Two such figures share a sheet at 72%, where their real 4 mm numerals are 2.9 mm.
2. **With changes tracked, a new minimum lettering that changes no sheet can make a late figure redraw sheets that could have stayed.** Paste twelve figures of 170 × 115 mm with 4 mm lettering, track changes, and set the minimum to 3.1 mm. A FIG. 2A of that size then redraws five sheets, where it could have had a sheet of its own and redrawn none.
3. **A job with about 400 MB of artwork can't be saved to a file.** With 33 PNGs of 12.2 MB, the page says "Something went wrong." and gives no file.
4. **A sheet can be turned for little or no gain.** `1, 171, 60, 3.3` and `2, 50, 50, 4` get a sideways sheet at 100%, though they'd fit upright at 99% and 100%.

Large jobs can also be slow.

- Each keystroke redoes the sheets. That takes about 0.1 s for thirty figures, and about 1 s for 300 small ones.
- An offer to amend 998 locked sheets takes about 0.5 s, and 3 s to accept. Choosing the sheets to reopen is an exact search, which can take seconds or longer if one change sets forty or more against each other through many different links.
- Each PNG is checked again whenever the page opens, and isn't loaded until then. That takes about 0.1 s for one of 1.5 million pixels, and 1 s for A4 at 1200 dpi.

## The code

Run `stet prove` for the proofs, and `stet test --scripts` for the tests. The scripts are in site/test, and need node and Chromium.

| In site/src | What it has |
|-|-|
| rules/ | Figures, limits and sheets, the promises, their checks and the harms that they rule out, and the list of changes |
| layout/ | The search, which starts in arrange.stet. kept.stet explains the three ways of keeping a sheet, and amendments are in in_place.stet and staying.stet |
| artwork/ | Reading and checking a PNG, and the pictures that are stored |
| sketch/ | The stand-in drawings |
| job.stet, desk.stet, job_files.stet, unreadable.stet | A job, the page's saved state with its undo, a job's file, and the saved jobs that can't be read |
| figure_form.stet, pasting.stet | Reading a figure's form, and a pasted list |
| app.stet, views/, printing.stet | What's on the screen, and Print's question |
| steps.tests, rules/examples.tests, artwork/example_pngs.tests | The steps, figures and PNGs that the tests share |

In the code, a scale is "fixed" if the illustrator typed it, and "held" if a sheet that's kept has it. promises.stet, the other spec functions, plain_model.tests and plain_amendment.tests repeat the code on purpose, so that one slip can't change both. Keep them apart from it.

The page uses Stet's look, data_table, zoomable, undo, uploads, icons, dialog, toasts, tabs, menus, tooltips, shortcuts and MultiSelect. It leaves out sortable, since a figure's place is its number, which the application's text cites and a stray drag shouldn't change. It leaves out panes, since the sheets scroll and print with the page, beside a list that needs no resizing. And it leaves out diff_view, which compares text and not sheets.
