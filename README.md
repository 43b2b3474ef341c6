# Patent Drawing Sheets

A web page that arranges a patent application's figures on as few sheets as it can, in figure order, with their smallest numerals still readable. It has no server, so the drawings never leave the browser. It's written in Stet, whose pages are experimental, and has only been tried in Chromium.

    stet run --watch    # serves it at http://127.0.0.1:8080
    stet test
    stet prove

## Using it

It opens on a sample of thirty figures. **Job** starts your own, and saves or opens it as a file.

1. Enter the office's paper, margins and minimum lettering under **Limits**.
2. **Add figure** takes a width, a height, the smallest lettering, and the views that it shares a sheet or a scale with. It shows where the figure will land as you type. You can also paste a list from a spreadsheet, and link several views at once under **Figures**.
3. **Lock** the sheets that the attorney has approved.
4. Add a late figure, either as 7A, or as a new 8 that renumbers the rest. The unlocked sheets are redone, and each changed sheet is listed until you **Mark as sent**.
5. **Print** all the sheets or the changed ones, at 100%, or download the placements for a drawing program.

A figure is drawn from the PNG that you attach. Until then it has a made-up sketch in a dashed outline, whose numerals are their true size. A change that can't be arranged is refused with the reason, so the sheets on show are always a complete set.

## The rules

**These are checked on every arrangement, and on every job that's loaded.** It's proved that a set which passes the check keeps them, and that no other set can be made. They're stated in [promises.stet](site/src/rules/promises.stet).

- Each figure appears exactly once, and the sheets are in figure order.
- Each figure and its caption are inside the margins, below the sheet's number, and at least the entered gap from every other figure and caption.
- No lettering falls below the entered minimum, and that includes captions.
- Views linked by scale have one scale, and views linked by sheet are on one sheet.
- A figure that has to stay upright is never turned.

Each redo is also checked, in the same way, to keep every locked sheet's figures, scales, positions, paper and margins. That the search always proposes a set which passes, and only refuses when it has to, is tested and not proved.

**These are proved outright.**

- A figure's least scale is the smallest whole percentage at which its lettering reaches the minimum.
- Given which runs of figures fit on a sheet, no way of splitting them uses fewer sheets. Finding those runs is only tested, against a slow model that tries every layout.
- A sheet of the current set is in the list of changes exactly when its figures, their places, its paper, its margins or its "3/12" differ. What the list says about it, and the listing of withdrawn sheets, are only tested.
- A refused change leaves the job as it was, and locking or unlocking a sheet moves nothing.

**These are only tested:** how far figures grow, when a sheet is turned, the order of figures within a sheet, leaving unlocked sheets alone, turning what's entered into figures and links, and all that's drawn, printed and saved. The page takes your word for a figure's lettering, and doesn't measure the artwork.

## Where the spec was silent

The first three are questions for the owner.

- **Is an outline a rectangle?** Here it is, so a small figure never tucks into the empty corner of a large one.
- **May a late figure break figure order to spare a locked sheet?** Here it may not. One that falls between two figures on a locked sheet is refused, with a button to unlock that. Likewise, two views that share a sheet bring along those between them.
- **May a locked sheet's "3/12" change?** Here it does, and the sheet is listed as renumbered.
- "As few as it can" means among layouts made by cutting a sheet in two again and again, with earlier figures above or to the left. That covers rows, columns and mixtures of them, but not a pinwheel.
- Among sets with the fewest sheets, it prefers to change few sheets, then to turn few, and then to fill them evenly. Figures then grow into the spare room, smallest lettering first, up to the largest scale. One whose lettering is too small is enlarged past that.
- All the figures on a sheet stand the same way. A sheet is turned if its figures only fit that way, or if that makes its lettering about a fifth larger.
- Lengths are to a tenth of a millimetre, scales are whole percentages, and figures are numbered 1 to 999 with an optional letter.
- The browser keeps one job. Attached artwork stays in its storage until the site's data is cleared.

## The code

| In site/src | |
|-|-|
| rules/ | Figures, limits and sheets, the promises and their checks, and the list of changes |
| layout/ | The search, which starts in arrange.stet |
| sketch/ | The stand-in drawings |
| job.stet, desk.stet | A job, and the page's saved state with its undo |
| app.stet, views/ | What's on the screen |

It uses Stet's look, data_table, zoomable, undo, uploads, icons, dialog, toasts, tabs, menus, tooltips, shortcuts and MultiSelect. It leaves out sortable, since a figure's place is its number, which the application's text cites and a stray drag shouldn't change. It leaves out panes, since the sheets scroll and print with the page, beside a list that needs no resizing. And it leaves out diff_view, which compares text and not sheets.
