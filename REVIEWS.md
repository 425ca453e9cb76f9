# Reviews

## 2027-01-08, at f6107c5

Two small bugs were found, both about what stays chosen when a file is opened. No count, way, warning, time or finding was wrong.

### What was tried

All of it was on the built page, in Chromium.

- Sixty random designs were compared with a search written for this review: counts, worst cases, ways, ties and warnings in Press counts, on the sheet and in Assign, the tasks' times, and all findings but inconsistent slots and commands on no slot. Nothing differed.
- Files that were cut short, empty, doubled or nested, or had an id or a slot twice, were refused. One with a byte order mark opened, as did one with huge and negative ids.
- Long, right-to-left and HTML-like names, at a phone's width and printed to an A4 PDF. Times typed in odd ways, or left by a click or a tap.
- Double clicks, a held Enter, the test drive by keys and pointer, replacing a design and getting it back, a second tab while the first was hidden, and storage that was full or unreadable.
- With 20 tasks of 20 steps, a change took 0.8 s at 40 modes and 200 commands, and 3.6 s at 100 and 500.

### Bugs

**1. A mode that's chosen in a command's or a mode's form passes to a different mode, with no warning.**

- Input: from the example, delete Settings, add a mode called Phone, raise the urgent limit, and download that. Go back to the example. In Press counts, click Recenter and choose "Opens Settings", but don't save. In a second tab, open the file. Return to the first tab, and Save.
- Right answer: Settings is gone, so the form falls back to "Stays put", as it does when the other tab deletes Settings. README.md says that "a choice never passes to another mode, command or task", and that a form keeps the fields that were edited in it. The file differs in more than that mode, so it isn't a renaming. On the same input, a task's starting mode and the mode that's showing in Assign both fall back to the map.
- What happened: the form changed to "Opens Phone" with no notice, and Save stored that Recenter opens Phone. The same happened in Traffic's form, where "Going back leads to" Settings was saved as Phone.

**2. Opening a file that has the chosen thing again doesn't bring the choice back.**

- Input: download the example. In Test drive, make Avoid tolls the goal. Choose New, "A blank design", and then open the file.
- Right answer: the goal is Avoid tolls again. README.md says of "a file or another tab's save" that "one that has it again under the same name counts as an Undo". The goal does come back if a second tab opens the file.
- What happened: the goal stayed at "Pick a goal…". Likewise, after showing Traffic in Assign, deleting it and opening the file, Assign showed Map. No work is lost.

### For the owner to decide

Each of these was seen, and README.md allows it or is silent.

1. **Should an urgent command count as within reach if only a way that changes the trip is short enough?** Apply all eight fixes to the example, and then empty Map and Hold Star in Route options. The review says "Nothing to flag", and that "every urgent command is within reach". But from there, Report hazard is OK, Hold Star, which starts guidance. Only Press counts, counted from Route options, warns of that.
2. **Should a longer, harmless way beat a shorter one that changes the trip?** This is README.md's open question. Lock Route overview, and Avoid tolls is Star, Knob, Star again, the way that the ticket complained of, now with its warning.
3. **Should the sheet's "Back to the map" warn too?** Empty Map in Route options. The sheet says "1 press parked, 1 press driving", with no warning and no finding, though that press is Start guidance. The handbook's writers see only the sheet.
4. **Should the test drive warn?** In that same design, count from Route options and play Zoom in. It runs Start guidance, and says only "There's no shorter way". It says the same to someone who gets to Avoid highways by Navigate home in the example.
5. **Should a replaced design outlast another tab's change?** The question before New or Open says "Undo brings it back until you close or reload the page". Replace a design with a blank one, and raise the limit in a second tab. Undo is then off, and the old design is gone for good. README.md says so, but the question doesn't.
6. **Should Open refuse a field that it doesn't know?** A file that was edited by hand to say `locked` for `is_locked` opens with no notice and nothing locked, and Keyboard's driving trap is no longer flagged.
