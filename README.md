# Steering Wheel Button Map

A page for fitting a car's navigation commands onto six buttons and a knob. It works out the shortest way to every command, and flags traps, costly exits, inconsistent buttons and urgent commands that are buried too deep or can't be reached in time without changing the trip. It also times whole tasks against a driving limit. It opens on an example of nine modes, forty commands and three tasks, with six faults left in it to find.

    stet run --watch    # serves it at http://127.0.0.1:8080, and needs Node 22.15 or later
    stet test           # some of the tests need Chromium
    stet prove
    stet release        # writes the site to site/dist

It's written in Stet, whose pages are experimental. It has only been tried in Chromium.

## Using it

- **Assign:** choose a mode, and click a slot, or press, hold or turn a control on the wheel, to give it a command. Modes are added and edited here.
- **All slots** has every mode side by side, and **Mode tree** draws how deep each lies and which are dead ends.
- **Press counts** has each command's shortest way from any mode, with a warning if it changes the trip. Click a command to rename it, lock it, mark it as urgent or as changing the trip, or change where it leads.
- **Tasks** has each task's quickest way, parked and driving, and sets the five times. Click a task to change it. To move a step, drag its handle, or press Enter there and use the arrow keys. Enter puts it down, and Escape puts it back. Save, Tab or leaving the list in any other way keeps it where it's shown.
- **Test drive** makes the wheel work, by pointer, touch or keys. Pick a command or a task as the goal and race the best way, or have it shown.
- **Print** gives the mapping, the counts, the tasks, the times and the findings.
- **Review** is always there. It explains each finding, and offers a fix when it can find one.

The test drive's goal and start, the mode that's showing and the one that counts are from each stay with what was chosen until the page is reloaded, whichever view is showing, and even if it's renamed. If it's deleted, or the design is replaced by one that lacks it, there's no goal or the map stands in, and nothing that's added takes its place. An Undo straight afterwards brings the choice back. A file or another tab's save is judged by how it looks, so one that differs only in the chosen thing counts as a renaming. Another tab's save that has it again under the same name counts as an Undo, but opening a file in this tab doesn't bring back a choice that had gone.

The design is saved in the browser as you go, and can be downloaded and opened as a file. A browser that crashes or is killed can lose the last minute of saves. If the saved design can't be read, the page warns and opens the example, and the warning has a button that downloads the saved text, unchanged. The next change takes the warning away, and keeps that text under the storage key "design.unread".

## Where the brief is silent

These were decided here, or by the owner in answer to a question.

- A short press, a long press and one click of the knob each count as one press. The knob can also be pressed and held, so a mode has sixteen slots.
- A command stays put, opens a mode, or goes back. Going back leads to the mode's fixed parent. There's no history of screens, and no cursor in a list.
- A mode is checked for a way back while driving even if it opens only when parked, since the car can pull away while it's showing.
- A command can be marked as one that **changes the trip**, as "Cancel route" does. Older files and saves have nothing marked. Marks help to choose a way, as the next section says. They change no press count or worst case, and no finding but costly exits, costly ways and those about tasks.
- A mode is a **costly exit** if it has a way back to the map while driving, but every such way runs a marked command at some step. It isn't a trap. These findings come right after the traps, in the modes' order, and each gives the driving way back and the marked commands on it.
- A fix for a trap or a costly exit is offered only if it leaves that mode with a driving way back that runs no marked command.
- An urgent command is **buried** if, while driving, it can't be run within the limit (two presses at first) from some mode. Traps and modes that can't be opened are left out of that, since they have findings of their own.
- An urgent command that isn't buried has a **costly way** if, from one of those same modes, every driving way to it within the limit changes the trip. The last press doesn't count. These findings come right after the buried commands, in the commands' order, and each gives the limit and names the modes. They're offered a fix as buried commands are, but never one that would bury the command.
- A slot is **inconsistent** if its input has another command in more than half of the modes where that input is filled, or if its mode lacks that command on the input where it's commonest. A tie goes to the earlier mode. Only these findings can be dismissed as deliberate.
- "Fill in the slots that most modes share", and the green in All slots, go by more than half of all the modes.
- A mode is **out of reach** if no presses open it from the map, even when parked. A command is, if it's on no slot, or if it isn't locked but can be run from the map only when parked. An urgent one of that last kind is called buried instead. A command that's only in a mode that can't be opened has no finding of its own, unless it's urgent.
- Deleting a command empties its slots. Deleting a mode makes the commands that opened it stay put, and the modes that went back to it go back to the map. The map can't be deleted.
- Undo is forgotten on a reload, or when another tab changes the design. That holds even for a design that was replaced by New or Open, which is then gone unless it was downloaded.
- The test drive's verdict on a command is about presses alone, and doesn't say whether they changed the trip.
- A fix may use a marked command to open a mode, and may slow a task.
- Open ignores fields that it doesn't know, so a switch that's misspelled in a file is read as off.
- A click outside a form cancels it.
- An open form takes another tab's changes, except in the fields that were edited in it. It closes if what it's about is deleted, and a slot's dialog also closes if its mode is replaced. Any other form stays open then, and says what it now edits. A mode that was chosen in a form falls back to "Stays put" or the map if another tab deletes or replaces it. That's judged as for the drive's goal, so a renaming that arrives along with other changes counts as replacing any mode but the map. A tab that missed another's save, as a frozen one may, refuses its next change, says so, and shows the newest design.
- In the driving tree, a mode that opens only when parked hangs from the mode before it on its parked way, so it may be drawn deeper than its parked count.

## How a way is chosen

This goes for every way to a command or a mode: in Press counts, on the sheet, in Assign, along the branches of Mode tree, in the findings' explanations, and in the test drive. Tasks have their own rules, below.

1. It has **the fewest presses**, so it's always as long as its count.
2. Of those, it **changes the trip the fewest times**. It does so at each press that runs a marked command, even the same one again. The last press of a way to a command doesn't count, and every press of a way to a mode does.
3. Of those, it has **the earliest input** at the first press where they differ. The order is Map, Menu, Voice, Star, Back, OK, Knob, the turns left and right, and then the holds in the same order.

Press counts and the sheet have one way for each command. It's a driver's whenever a driver has one, even if a parked one would leave the trip alone.

In Press counts, on the sheet and in Assign, a way that changes the trip is followed by a **warning**, such as "changes the trip: Edit route". It names the commands of the presses that count, in their order, each once, and comes after any "parked only". Each count in the sheet's "Back to the map" is followed by its own way's warning, in parentheses. The sheet also has the findings, so an explanation names those commands too if its way back changes the trip.

The shortest way stays, with its warning, even where a longer one is harmless. If the slot for a press of Map in Route options is emptied, the way back is OK, with "changes the trip: Start guidance", though Menu, Map would harm nothing.

## Tasks and times

- A **task** has a name, a starting mode, a switch "Parked only", and 1 to 20 steps. Each step is a command, and may repeat. The name can't be blank or another task's, and may be of any length.
- There are five **times**, each in tenths of a second from 0.1 to 60.0. At first a short press takes 1.0, the knob's included, a hold 1.8, and a click of the knob, which is a turn either way, 0.5. Each press that changes the mode, even the last, adds 1.2 for reading the screen. The driving limit is 12.0.
- A time is saved at Enter, or when its field is left. One that's refused leaves the old time in place. A comma may stand for the point.
- A **way** through a task runs its steps in order from its starting mode, with any other presses before or between them. A press does one step at most. It may run a command that changes the trip only if that's the step that's due. A driving way runs no locked command. The way that's shown is the quickest, and of equally quick ones it has the fewest presses. Both ways are shown even if the task is parked only.
- A task gets the first of these findings that applies, and only the first if it's parked only: it **can't be done**, it **can't be done while driving**, or it **takes too long while driving**, which means more than the limit. The first two give the earliest step that no way gets through, and the third gives the time, the limit and the way. They follow the costly ways, in the tasks' order, have no fix, and can't be called deliberate.
- Tasks and times change no press count, no other finding, and no fix that's suggested.
- Deleting a command leaves a **gap** at each step that had it, and no new command takes its place. The task can't be done until the gap is filled or removed, but it can be saved, downloaded and opened meanwhile. A task whose starting mode is deleted starts from the map. Emptying all the slots keeps tasks and times. Older files and saves have no tasks, and the first times.
- When a task is the test drive's goal, picking it, "Start over", and switching between parked and driving all go to its starting mode. Every press costs its time, even an empty or refused one. Changing the trip out of turn fails the attempt. Once it's done or has failed, the wheel still works, but the result stands. "Show me" stops if a change makes another way the quickest while it's playing.
- In an open form, a task's steps count as one field. If they've been edited there, one becomes a gap when another tab deletes or replaces its command. That's judged as for the drive's goal, so a renaming that arrives along with other changes also leaves a gap in the form.

## The rules, and what's proved

These are proved for every design, and for runs of presses of any length. The code is in site/src/rules, where faults.stet and task_ways.stet say what each fault and each way through a task means without using the search. A marked command is one that changes the trip.

1. **Press counts are the true shortest paths.** A command's way does run it, no fewer presses can, and a command has no count only if no presses can run it. The same goes for the ways to modes. The worst case is the driving count from the farthest mode that can be opened and isn't a trap, and each bar in Press counts has every command once, under its true count. (routes.stet, survey.stet, counts.stet)
2. **A locked command is never a step in a driving path,** not even the last. The way that's chosen for Press counts and the sheet is a driver's whenever a driver has one, and is otherwise "parked only". (`is_allowed` in routes.stet, `directions` in counts.stet)
3. **Every mode with no way back to the map is flagged,** whether that's always or only while driving, and no other mode is called a trap. (review.stet)
4. **Every mode that a driver can leave for the map only by changing the trip is flagged as a costly exit,** and no other mode is. (review.stet, free_ways.stet)
5. **Exactly the buried commands, the costly ways, the inconsistent slots and the things out of reach are flagged,** as they're defined above. An urgent command is buried exactly when its worst case isn't within the limit. Adding an empty mode never changes which slots are inconsistent. (`is_due` in review.stet, habits.stet, counts.stet)
6. **If the review is empty, all of these hold.** (review.stet)
   - From every mode, a driver has a way to the map that leaves the trip alone. It may be longer than the way back that's shown.
   - From every mode, a driver can run each urgent command within the limit on presses, without changing the trip before the last press. That way may be longer than the one that's shown.
   - Two modes that have a command share an input for it, deliberate slots aside.
   - Every task can be done. Unless it's parked only, a driver can do it within the limit on time.
7. **A task's time is that of a real way through it, and no way through it is quicker.** None that's as quick has fewer presses. A task has no way only if no presses get through it, and the step that's then given is the earliest that none get through. (timing.stet, survey.stet)
8. **A task's way changes the trip only by its own steps, and a driver's never runs a locked command.** The marked commands that it runs are just the task's marked steps, in their order. (timing.stet)
9. **Each task gets exactly the finding that's defined above,** or none. (`is_due` in review.stet)
10. **No way that's as short changes the trip fewer times** than the one that's given to a command or a mode. A longer way may change it less, and so may a parked way where a driver's is given. That a tie goes to the earliest input is only tested. (routes.stet, survey.stet, counts.stet)
11. **In Press counts, on the sheet and in Assign, a way to a command or a mode has a warning exactly when it changes the trip.** The last press of a way to a command doesn't count. The warning names just the marked commands that the counted presses run, in their order, each once. That includes the ways behind the sheet's "Back to the map". Mode tree's way back is only a count, and has no warning. (`directions` and `directions_to_mode` in counts.stet, warnings.stet)

These are proved too:

- A press runs the command on its slot, unless that's locked and the car is moving. It then stays put, opens the command's mode or goes back to the parent, as the command says. A press that runs nothing goes nowhere. (design.stet)
- A design always has its map, and never refers to a missing mode or command. Filling a slot changes no other, saving a mode or a command changes no other, and deleting one does what's said above and no more. Emptying all the slots keeps the modes and commands. None of these changes the design's name, its limit or its times. (design.stet)
- Saving or deleting a task changes nothing else, and setting a time changes no other. No other edit changes a task, except for the gaps and the starting mode that are described above. (design.stet, times.stet)
- When a command's open form is updated with another tab's change, it gets that tab's "Lock it while driving", unless that switch was changed in the form. In any form, such an update never swaps a newly chosen mode for another, except for the map in place of one that's lost. That open forms are updated at all, and which modes count as lost, are only tested. (drafts.stet)
- A press in the test drive runs the same command, and leads to the same mode, as it does in the press counts. (replay.stet)
- An attempt at a task has the true time of its presses and the step that's truly due. It ends at the first press that finishes the task or changes the trip out of turn, and names that press's command if it failed. (attempt.stet)
- A task's step counts as done at the first press that runs it when it's due. Waiting for a later press would never find another way through. (task_ways.stet)
- Each branch of Mode tree is a press that opens its mode, and has a lock exactly when that press would be refused. Every mode that can be opened has a branch, apart from the map. (tree.stet)
- The searches, the review, the worst case and the bars always end, and never panic. The other proofs are about calls that return.

**What's proved is the working out, and not what's on the screen.** That the page asks about the right mode, parked or driving, and then draws or prints the answer that it got, is only tested.

## What's checked at run time

- A suggested fix is tried on a copy of the design, and is offered only if it clears its finding and changes no deliberate slot. One for a trap or a costly exit also has to leave a driving way back that runs no marked command. A fix may raise another finding.
- A change, an undo or a redo is saved only if the saved design is the one that the tab is showing. A browser has no lock on its storage, so two saves within a few milliseconds can still lose one.
- A file or a saved design is refused if it has no map, refers to a missing mode or command, or has a limit below one. So is one with a task of no steps or more than 20, or a time that's out of bounds or finer than a tenth. A gap isn't a missing command.
- A file is also refused if a mode, a command or a task has a name that the forms would call blank or taken. Case, and spaces at either end, don't make names differ. A design that's already saved in the browser loads whatever its names.

## What's only tested

- All that the page draws, saves and prints. site/src/figures.tests opens four tangled designs, which have locked shortcuts and every kind of finding between them. It compares the counts, ways, warnings, bars, tree, tasks' times and findings on the page and the sheet with a slow, plain model's (rules/model.tests). The other page tests use answers worked out by hand, and only they read the explanation of a finding that isn't about a task.
- That the claims mean what this file says. On generated designs, the counts, the ways, the warnings, the tasks' times and the findings are compared with that model, which shares no code with the rules or their claims.
- That tasks and times change no other finding and no fix, and how a typed time is read.
- That marks change no finding but costly exits, costly ways and tasks, and which commands and modes a finding's explanation names.
- That a tie between ways goes to the earliest input, that the tree's branches and "Show me" follow the chosen way, and that warnings fit on a phone.
- That Open and the forms agree about names, that a choice lasts through other views and never passes to another mode, command or task (choices.tests), and that notices leave the limit's buttons clear (notices.tests).
- The order of the findings, and that none is listed twice. The order of a bar's parts, and of a sorted column.
- That the tree has no mode twice, and has each at its true depth, apart from the parked-only ones above.
- That Save keeps a lifted step where it's shown, however its handle is left (task_editor.tests).
- That no edit undoes another tab's. site/src/two_tabs.tests tries each kind of edit against all the others.
- Which fix is suggested, and that it takes no command out of a mode and makes no way longer.

With 40 modes and 200 commands, a change took about 0.4 s when it was measured, 0.6 s with 20 tasks of 20 steps, and 1.5 s with every command urgent. A file may be of any size. Mode tree draws up to 150 levels below the map, and says that a deeper tree is too deep to draw.

## The code

site/src/rules has plain functions and their claims, site/src/state has the design, the drive and the page's place, and site/src/views draws them.

The page uses Stet's look, icons, data_table, sortable, undo, uploads, tabs, dialog, combobox, menus, toasts, tooltips and shortcuts. It leaves out these parts:

- tree_view draws an indented outline, and the mode tree is a diagram with labeled branches.
- zoomable isn't needed, since the tree scrolls at a size that can be read.
- panes isn't used, since the review has one good width, and moves below the wheel on a phone.
