# Steering Wheel Button Map

This page is for a designer who has to fit a car's navigation commands onto six buttons and a knob. You choose what each button does on each screen. The page counts the presses to every command, times whole tasks, and flags what would trap or surprise a driver. You can then try the design on a drawn wheel, and print it.

To start it, run this with Node 22.15 or later, and open http://127.0.0.1:8080.

    stet run --watch

The page needs no server of its own, and saves your work in the browser. It's written in Stet, whose pages are experimental, and it has only been tried in Chromium.

## The words it uses

- A **mode** is one screen of the navigation system, such as Search. Every drive starts in the mode called the **map**.
- A **command** is something that a driver can ask for, such as Zoom in.
- An **input** is a short press or a hold of a button or the knob, or one click of the knob to the left or right. There are sixteen, and each counts as one press.
- A **slot** is one input in one mode. It holds one command, or is empty.
- A **way** is a run of presses that gets to a command or a mode.
- A **locked** command is refused while the car is moving, as Type an address is.
- An **urgent** command has to be within a few presses while driving, as Mute guidance does. That **limit** is two presses at first, and you can change it below the review.
- A command **changes the trip** if it alters where or how the car is guided, as Cancel route does. You say which commands do, and they're then called **marked**. A way changes the trip at each press that runs one, except for the last press of a way to a command. A way that never does is **harmless**.
- A **task** is a whole job of several commands, such as Drive to a charger.
- The **review** is the panel beside every view. Each fault that it lists is a **finding**.

## A first job: bring Cancel route within reach

The page opens on an example with nine modes, forty commands and three tasks. If you've changed it, click **New**, **The example** and **Replace**, and reload the page.

1. **Read a finding.** The review says "6 findings". Click **Cancel route is urgent, but too far away**. It explains: "The limit while driving is 2 presses. It takes 3 from Map, Results. It takes 4 from Search, Main menu, Traffic."

2. **Look at the command's counts.** Click **Press counts**, type "Cancel" in the search field, and press Enter. The row that's left counts from the map, and its worst case from the farthest mode.

   | Command | Parked | Driving | Worst case | Shortest way |
   |-|-|-|-|-|
   | Cancel route | 3 | 3 | Buried 4 | Hold OK, Knob, Hold Back |

3. **Apply the fix.** The finding suggests: "Put “Cancel route” on Hold Back in Map." Click **Apply fix**. The review now says "5 findings", and the row changes.

   | Command | Parked | Driving | Worst case | Shortest way |
   |-|-|-|-|-|
   | Cancel route | 1 | 1 | 2 | Hold Back |

4. **Try it on the wheel.** Click **Test drive**, and then the wheel's **Menu** button, which opens Main menu. In **Pick a goal…**, choose Cancel route. The page says "Cancel route is 2 presses from Main menu. Can you find it?" Click the wheel's **Map** button, and then hold its **Back** button down for a second. The page says "Reached Cancel route in 2 presses. There's no shorter way."

5. **Print.** Click **Print**, and then **Print the mapping**. On the sheet, a hold of Back in Map is Cancel route, its counts are 1 and 1, and the five other findings are at the end.

## The views

- **Assign** shows one mode. To fill a slot, click it, or press, hold or turn its control on the wheel. You add and edit modes here.
- **All slots** puts the modes side by side. A slot is green if its input has that command in more than half of all the modes.
- **Mode tree** draws how deep each mode lies, and which are dead ends.
- **Press counts** gives each command's counts and shortest way, from any mode. Click a command to rename it, lock it, mark it, make it urgent or change where it leads.
- **Tasks** gives each task's quickest way, and sets the times. Click a task to edit it.
- **Test drive** makes the wheel work, by pointer, touch or keys.
- **Print** shows the sheet, which has the mapping, the counts, the tasks, the times and the findings.

## The rules

### Modes and commands

A command stays put, opens a mode, or goes back. Going back leads to the mode's fixed parent. There's no history of screens, and no cursor in a list.

A new mode can start with "the slots that most modes share", which are those that are green in All slots.

A mode, a command or a task needs a name that no other of its kind has. Case, and spaces at either end, don't make names differ. The forms take 40 characters for a mode or a command, and any number for a task.

When you delete a command, its slots are emptied. When you delete a mode, the commands that opened it stay put, and the map takes its place as a parent and as a task's starting mode. The map can't be deleted. Emptying all the slots keeps the modes, commands, tasks and times.

### Counts and ways

A press count is the fewest presses that will do, and a driving count never uses a locked command. A command's **worst case** is its driving count from the farthest of the **driver's modes**. Those are the modes that can be opened, even if only when parked, and that have a way back to the map while driving.

Wherever the page shows or plays a way to a command or a mode, it chooses like this.

1. The way has the fewest presses.
2. Of those, it changes the trip the fewest times. Running the same marked command again counts again.
3. Of those, it has the earliest input at the first press where they differ. The order is Map, Menu, Voice, Star, Back, OK, Knob, the turns left and right, and then the holds in the same order.

So a short way that changes the trip beats a longer, harmless one, and marks never change a count or a worst case.

Press counts and the sheet give one way to each command. It's a driver's way whenever there is one, even if only a parked way would be harmless. Otherwise it says "parked only".

In Press counts, in Assign and on the sheet, a way that changes the trip ends with a **warning**, such as "changes the trip: Edit route". That names the marked commands whose presses count, in their order, each once. Each count in the sheet's "Back to the map" has its own way's warning, in parentheses, and a finding that gives a way back names those commands too. Mode tree and the test drive give no such warning.

In the driving tree, a mode that opens only when parked hangs from the mode before it on its parked way. So it may be drawn deeper than its parked count.

### Tasks and times

A task has a name, a starting mode, a switch "Parked only", and 1 to 20 **steps**. Each step is a command, and steps may repeat.

A way through a task runs its steps in order from its starting mode, with any other presses before or between them. A press does one step at most, and may change the trip only if that's the step that's due. The page shows the quickest way, and on a tie the one with the fewest presses. It shows both the parked and the driving way, even for a task that's parked only.

There are five times.

| Time | At first |
|-|-|
| A short press, including the knob's | 1.0 s |
| A hold | 1.8 s |
| A click of the knob, either way | 0.5 s |
| Reading a new screen, added to each press that changes the mode, even the last | 1.2 s |
| The driving limit for a task | 12.0 s |

Each may be from 0.1 to 60.0 seconds, in tenths, and a comma may stand for the point. A time is saved when you press Enter or leave its field. If it's refused, the old time stays. Tasks and times change no press count, no fix, and no finding but a task's.

Deleting a command leaves a **gap** at each step that had it, and no new command takes its place. The task can't be done until you fill or remove the gap, but it can still be saved, downloaded and opened.

To move a step, drag its handle, or press Enter there and use the arrow keys. Enter puts it down, and Escape puts it back. Save, Tab or leaving the list in any other way keeps it where it's shown.

### Findings

The review explains each finding, and lists them in this order. Within each kind, they follow the order of the modes, commands or tasks.

1. **Trap.** A mode has no way back to the map, either at all or while driving. Even a mode that opens only when parked needs a driving way back, since the car can pull away while it's showing.
2. **Costly exit.** A mode has a way back while driving, but every such way changes the trip at some press. It doesn't count as a trap. The finding gives the driving way back, and the marked commands on it.
3. **Buried.** A driver can't run an urgent command within the limit from one of the driver's modes. The other modes are left out, since they have findings of their own.
4. **Costly way.** An urgent command isn't buried, but from one of the driver's modes, no driving way to it within the limit is harmless. The finding gives the limit and names those modes.
5. **Task.** A task gets the first of these that applies: it can't be done, it can't be done while driving, or driving takes more than the driving limit. One that's parked only can get just the first. The first two give the earliest step that no way gets through, and the third gives the time, the limit and the way.
6. **Inconsistent.** A slot's input has another command in more than half of the modes where that input is filled. Or else the slot's mode lacks its command on the input where that's commonest, with a tie going to the earlier mode. Only these findings can be dismissed as deliberate.
7. **Out of reach.** First come the modes that no presses open from the map, even when parked. Next are the commands that aren't locked, but can be run from the map only when parked, though an urgent one is called buried instead. Last are the commands that are on no slot. A command that's only in a mode that can't be opened has no finding of its own, unless it's urgent.

Marks change no finding but costly exits, costly ways and those about tasks.

The review offers a **fix** when it can find one, but never for a task. A fix clears its finding, and changes no deliberate slot. One for a trap or a costly exit has to leave that mode a harmless way back while driving. A costly way is fixed as a buried command is, but never by burying it. A fix may raise another finding, slow a task or use a marked command to open a mode, and its advice doesn't say so.

### The test drive

Pick a command or a task as the goal, and race the best way, or click "Show me" to watch it. The verdict on a command is about the number of presses alone.

With a task as the goal, the drive goes to its starting mode when you pick it, click "Start over", or switch between parked and driving. Every press costs its time, even an empty or a refused one. Changing the trip out of turn fails the attempt. Once it's done or has failed, the wheel still works, but the result stands. "Show me" stops if a change to the design makes another way the quickest.

### Saving, other tabs and choices

**Saving.** The design is saved in the browser as you go, though one that crashes or is killed can lose the last minute. A click outside a form cancels it, with no question.

If the saved design can't be read, the page warns you and opens the example. The warning has a button that downloads the saved text, unchanged. Your next change takes the warning away, and keeps that text under the storage key "design.unread".

**Files.** Download writes the design to a file, and Open reads one, of any size. A file or a saved design is refused if any of these is true.

- It isn't a whole design, has no map, or has an id or a slot twice.
- It refers to a missing mode or command. A gap doesn't count as one.
- Its limit is below one, or a task's steps or a time are outside the bounds above.

A file is also refused if it has a blank or a taken name, but a design that's already saved in the browser loads whatever its names. Fields that the page doesn't know are ignored, so a switch that's misspelled is read as off. Older files and saves still open. Those from before marks have nothing marked, and those from before tasks have no tasks, and the first times.

**Undo** is forgotten on a reload, or when another tab changes the design. A design that you replaced by New or Open is then gone, unless you downloaded it.

**Other tabs** of the browser show the same design, and no edit undoes another tab's. If a tab missed a save, as a frozen one may, it refuses its next change, says so, and shows the newest design. But a browser has no lock on its storage, so two saves within a few milliseconds can still lose one.

**A choice** of a mode, a command or a task stays with that very thing, even if it's renamed. If the thing is deleted or replaced, the choice is let go, and nothing that's added takes its place. A file or another tab's save is judged by how it looks. A new name is a renaming if the designs differ only in that one thing, and is otherwise a replacement. The map is never replaced.

| Choice | What stands in when it's let go |
|-|-|
| The test drive's goal | No goal |
| The drive's start, the mode in Assign, or "Count from" | The map |
| A parent or a starting mode that you chose in an open form | The map |
| A mode that you chose for a command to open, in its form | "Stays put" |
| A step, in an open form whose steps you've edited | A gap |

The choices in the first two rows last until the page is reloaded, whichever view is showing. An Undo straight afterwards brings one back, and so does another tab's save that has the thing again under the same name. Opening a file in this tab doesn't.

**An open form** takes another tab's changes, except in the fields that you've edited in it. A task's steps count as one field. A form or a slot's dialog closes if what it's about is deleted. If that's replaced, a slot's dialog closes too, but a form stays open and says what it now edits.

### Limits

- With 40 modes and 200 commands, a change took about 0.4 s when it was measured. It took 0.6 to 0.8 s with 20 tasks of 20 steps, and 1.5 s with every command urgent. With 100 modes, 500 commands and those tasks, it took 3.6 s.
- Mode tree draws up to 150 levels below the map, and says that a deeper tree is too deep to draw.
- If you leave a lifted step by clicking elsewhere, a screen reader is told "Canceled", though the step keeps its new place.

## How sure the answers are

### What's proved

These hold for every design, and for runs of presses of any length. **The proofs are about the working out, and not about what's on the screen.** The claims are in site/src/rules, where faults.stet and task_ways.stet define each fault and each way through a task without using the search.

**Presses, counts and ways**

- A press runs its slot's command, unless that's locked and the car is moving, and leads where the command says. A press that runs nothing goes nowhere.
- Press counts are the true shortest paths, to commands and to modes. Each way does get there, no fewer presses can, and a count is missing only if no presses can.
- A locked command is never in a driving way, even as its last press. Press counts and the sheet get a driver's way whenever there is one.
- The worst case is as defined above, and each bar in Press counts has every command once, under its true count.
- No way that's as short changes the trip fewer times than the chosen one, though a parked way may beat a driver's in that.
- In Press counts, in Assign and on the sheet, a way has a warning exactly when it changes the trip, and it names just the commands described above.
- Each branch of Mode tree is a press that opens its mode, and has a lock exactly when that press would be refused. Every mode that can be opened has a branch, apart from the map.

**Tasks and the test drive**

- A task's time is that of a real way through it. No way is quicker, and none that's as quick has fewer presses.
- A task has no way only if no presses get through it. The step that's then given is the earliest that none get through.
- The marked commands that a task's way runs are just its marked steps, in their order. A driver's way runs no locked command.
- Counting a step at the first press that runs it when it's due never misses a way through.
- A press in the test drive runs the same command, and leads to the same mode, as it does in the counts.
- An attempt at a task has the true time and the true step due. It ends at the first press that finishes the task or changes the trip out of turn, and names that command if it failed.

**Findings**

- Every mode with no way back to the map, parked or driving, is flagged as a trap, and no other is. Each of the other six kinds is also raised exactly when its rule above says.
- An urgent command is buried exactly when its worst case isn't within the limit.
- Adding an empty mode never changes which slots are inconsistent.
- If the review is empty, then from every mode a driver has a harmless way to the map, and a harmless way to each urgent command within the limit. Those may be longer than the ways that are shown.
- If the review is empty, two modes that have a command also share an input for it, deliberate slots aside. Every task can be done, and within the driving limit unless it's parked only.

**Edits**

- A design always has its map, and never refers to a missing mode or command.
- Filling a slot, saving a mode or a command, or setting a time changes no other. Saving or deleting a task changes nothing else.
- Deleting a mode or a command, or emptying all the slots, does what's said above and no more. No edit of a slot, a mode or a command changes the design's name, limit or times, or changes a task in any other way.
- When a command's form takes another tab's change, it gets that tab's "Lock it while driving", unless you changed that switch. No such update swaps a mode that you chose in a form for another, except for the map in place of one that's let go.

The searches, the review, the worst case and the bars always end, and never panic. The other proofs are about calls that return.

### What's checked at run time

- Each fix is tried on a copy of the design, and is offered only if it clears its finding and keeps the other rules for fixes.
- Each change, undo or redo is saved only if the saved design is the one that this tab is showing.
- Each file and saved design is checked as it's read, for the faults under Files.

### What's only tested

- **The page itself.** Tests read back what it draws, saves and prints, parked and driving, and one follows the first job above. site/src/figures.tests compares four tangled designs with a slow, plain model. The other page tests use answers worked out by hand, and only they read the explanation of a finding that isn't about a task.
- **That the claims mean what this file says.** The counts, ways, warnings, times and findings of generated designs are compared with that model, which shares no code with the rules or their claims.
- **Order.** Tests cover ties between ways, the order of the findings, of a bar and of a sorted column, and the tree's depths. They check that no finding or mode appears twice, and that the tree and "Show me" follow the chosen way.
- **Findings and fixes.** Tests cover what an explanation names, which fix is suggested, and that it takes no command out of a mode and makes no way longer. They check that marks, tasks and times change no other finding, and that tasks and times change no fix.
- **Forms, choices and other tabs.** Tests cover names, typed times, lifted steps, what counts as replaced, and that open forms are updated at all. site/src/two_tabs.tests tries each kind of edit against all the others.
- **Layout.** Tests check that warnings fit on a phone, and that notices leave the limit's buttons clear.

## The code

    stet test           # some of the tests need Chromium
    stet prove
    stet release        # writes the site to site/dist

site/src/rules has plain functions and their claims. site/src/state has the design, the drive and the page's place, and site/src/views draws them. The page's tests share site/src/helpers.tests, and the rules' tests share site/src/rules/small.tests.

The page uses Stet's look, icons, data_table, sortable, undo, uploads, tabs, dialog, combobox, menus, toasts, tooltips and shortcuts. It leaves out three parts.

- tree_view draws an indented outline, and the mode tree is a diagram with labeled branches.
- zoomable isn't needed, since the tree scrolls at a size that can be read.
- panes isn't used, since the review has one good width, and moves below the wheel on a phone.
