# Reviews

## 2027-01-08, at f6107c5

Two small bugs were found, both about what stays chosen when a file is opened. No count, way, warning, time or finding was wrong.

### What was tried

All of it was on the built page, in Chromium.

- Sixty random designs were compared with a search written for this review: counts, worst cases, ways, ties and warnings in Press counts, on the sheet and in Assign, the tasks' times, and all findings but inconsistent slots and commands on no slot. Nothing differed.
- Files that were cut short, empty, doubled or nested, or had an id or a slot twice, were refused. One with a byte order mark opened, as did one with huge and negative ids.
- Long, right-to-left and HTML-like names, at a phone's width and printed to an A4 PDF. Times typed in odd ways, or left by a click or a tap.
- Double clicks, a held Enter, the test drive by keys and pointer, replacing a design and getting it back, a second tab while the first was hidden, and storage that was full or unreadable.
- With 20 tasks of 20 steps, a change took 0.8 s at 40 modes and 200 commands, and 3.6 s at 100 and 500.

### Bugs

**1. A mode that's chosen in a command's or a mode's form passes to a different mode, with no warning.**

- Input: from the example, delete Settings, add a mode called Phone, raise the urgent limit, and download that. Go back to the example. In Press counts, click Recenter and choose "Opens Settings", but don't save. In a second tab, open the file. Return to the first tab, and Save.
- Right answer: Settings is gone, so the form falls back to "Stays put", as it does when the other tab deletes Settings. README.md says that "a choice never passes to another mode, command or task", and that a form keeps the fields that were edited in it. The file differs in more than that mode, so it isn't a renaming. On the same input, a task's starting mode and the mode that's showing in Assign both fall back to the map.
- What happened: the form changed to "Opens Phone" with no notice, and Save stored that Recenter opens Phone. The same happened in Traffic's form, where "Going back leads to" Settings was saved as Phone.

**2. Opening a file that has the chosen thing again doesn't bring the choice back.**

- Input: download the example. In Test drive, make Avoid tolls the goal. Choose New, "A blank design", and then open the file.
- Right answer: the goal is Avoid tolls again. README.md says of "a file or another tab's save" that "one that has it again under the same name counts as an Undo". The goal does come back if a second tab opens the file.
- What happened: the goal stayed at "Pick a goal…". Likewise, after showing Traffic in Assign, deleting it and opening the file, Assign showed Map. No work is lost.

### For the owner to decide

Each of these was seen, and README.md allows it or is silent.

1. **Should an urgent command count as within reach if only a way that changes the trip is short enough?** Apply all eight fixes to the example, and then empty Map and Hold Star in Route options. The review says "Nothing to flag", and that "every urgent command is within reach". But from there, Report hazard is OK, Hold Star, which starts guidance. Only Press counts, counted from Route options, warns of that.
2. **Should a longer, harmless way beat a shorter one that changes the trip?** This is README.md's open question. Lock Route overview, and Avoid tolls is Star, Knob, Star again, the way that the ticket complained of, now with its warning.
3. **Should the sheet's "Back to the map" warn too?** Empty Map in Route options. The sheet says "1 press parked, 1 press driving", with no warning and no finding, though that press is Start guidance. The handbook's writers see only the sheet.
4. **Should the test drive warn?** In that same design, count from Route options and play Zoom in. It runs Start guidance, and says only "There's no shorter way". It says the same to someone who gets to Avoid highways by Navigate home in the example.
5. **Should a replaced design outlast another tab's change?** The question before New or Open says "Undo brings it back until you close or reload the page". Replace a design with a blank one, and raise the limit in a second tab. Undo is then off, and the old design is gone for good. README.md says so, but the question doesn't.
6. **Should Open refuse a field that it doesn't know?** A file that was edited by hand to say `locked` for `is_locked` opens with no notice and nothing locked, and Keyboard's driving trap is no longer flagged.

## 2027-01-08, a second review, at a27329d

Two more small bugs were found: a moved step that isn't saved, and a choice that's forgotten. No count, finding, fix or time was wrong. The code hasn't changed since the review above, so its two bugs are still open.

### What was tried

All of it was on the built page, in Chromium, and in places that the review above left out.

- Forty random variations of the example were compared with a model written for this review: inconsistent slots and their explanations, commands on no slot, the cells and colors of All slots, and Mode tree's depths and ways back. Nothing differed.
- In each, fixes were applied until none was offered, 561 in all. Each cleared its finding, named the commands and inputs that it filled, changed no deliberate slot, and made no count greater. They never went round in a circle.
- Twenty-five random attempts at tasks, with random times, matched the model at every press. None of those failed, so a failing one was tried by hand. So was changing or replacing the design during "Show me".
- A task's form: 20 steps, moving them by mouse, touch and keys, dragging out of the form, Escape, and Ctrl+Z. Sorting, searching and scrolling Press counts. Long presses by mouse and touch in Assign.
- Downloading under odd names and opening the result, opening one file twice, and printing in dark mode with a form open.

### Bugs

**1. A step that's moved by the keys goes back to its old place on Save, with no warning.**

- Input: in the example, open Tasks and click Drive to a charger. On the handle of Find a charger, press Enter, and then the down arrow twice. The form now shows Next item, Next item, Find a charger, Choose place, Start guidance. Click Save.
- Right answer: the task is saved in the order that's shown, or the form stays open and says that the move isn't finished. README.md says "press Enter there and use the arrow keys, to move it", and that's what was done.
- What happened: the form closed with no notice, and the task still began with Find a charger. Leaving the handle by Tab drops the move too. It's kept only after a second Enter, which neither README.md nor any visible text mentions. The only signs are that the row looks raised, and that the steps keep their old numbers.

**2. "Count from" goes back to Map whenever Press counts is left.**

- Input: in the example, open Press counts and count from Traffic. Click Assign, and then Press counts again. Or rename Traffic in Assign before coming back, or leave by a row's "Show on the wheel".
- Right answer: it still counts from Traffic. README.md says that "the mode that's showing and the one that counts are from each stay with what was chosen, even if it's renamed". A mode can be renamed or deleted only in Assign, so someone with one browser tab never sees that hold for "Count from".
- What happened: it counted from Map each time, so Cancel route went from 4 presses to 3 with no change to the design. The field does say Map, and no work is lost. But a designer who changes a slot and comes back to see the effect may take that for an improvement.

### For the owner to decide

Each of these was seen, and README.md allows it or is silent.

1. **Should the fix for a mode that can't be opened avoid a command that changes the trip?** In the example, empty Star and Hold OK in Map, and OK in Results. The fix for "Route preview can't be opened" is to put Navigate home on Hold Menu in Results, though Route overview and Choose place open it harmlessly. Six ways on the sheet then have "changes the trip: Navigate home", which is the harm that the ticket was about.
2. **Should a fix say when it would raise a worse finding?** In the example, set the driving limit to 10.0, and put Finish typing on Hold Map in Results. The fix for "Finish typing moves in Results" puts that locked command on OK, and moves Choose place to a hold. Drive to a charger goes from 9.3 s to 10.1 s, and is then flagged as too long. The advice gives no hint of it.
3. **Should a click outside a form throw away what's in it?** Add a task, give it a name and 20 steps, and click beside the form. It closes with no question, and Undo can't bring it back.
