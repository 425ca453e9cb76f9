# Steering Wheel Button Map

A page for fitting a car's navigation commands onto six buttons and a knob. It works out the shortest way to every command, and flags traps, inconsistent buttons and urgent commands that are buried too deep. It opens on an example of nine modes and forty commands, with six faults left in it to find.

    stet run --watch    # serves it at http://127.0.0.1:8080, and needs Node 22.15 or later
    stet test           # some of the tests need Chromium
    stet prove
    stet release        # writes the site to site/dist

It's written in Stet, whose pages are experimental. It has only been tried in Chromium.

## Using it

- **Assign:** choose a mode, and click a slot, or press, hold or turn a control on the wheel, to give it a command. Modes are added and edited here.
- **All slots** has every mode side by side, and **Mode tree** draws how deep each lies and which are dead ends.
- **Press counts** has each command's shortest way from any mode. Click a command to rename it, lock it, mark it urgent or change where it leads.
- **Test drive** makes the wheel work, by pointer, touch or keys. Pick a goal and race the shortest way, or have it shown.
- **Print** gives the mapping, the counts and the findings.
- **Review** is always there. It explains each finding, and offers a fix when it can find one.

The design is saved in the browser as you go, and can be downloaded and opened as a file.

## Where the brief is silent

These were decided here, and the owner may want them otherwise.

- A short press, a long press and one click of the knob each count as one press. The knob can also be pressed and held, so a mode has sixteen slots.
- A command stays put, opens a mode, or goes back. Going back leads to the mode's fixed parent. There's no history of screens, and no cursor in a list.
- A mode is checked for a way back while driving even if it opens only when parked, since the car can pull away while it's showing.
- An urgent command is **buried** if, while driving, it can't be run within the limit (two presses at first) from some mode. Traps and modes that can't be opened are left out of that, since they have findings of their own.
- A slot is **inconsistent** if its input has another command in more than half of the modes, or if its mode lacks that command on the input where it's commonest. A tie goes to the earlier mode. Only these findings can be dismissed as deliberate.
- Deleting a command empties its slots. Deleting a mode makes the commands that opened it stay put, and the modes that went back to it go back to the map. The map can't be deleted.
- Undo is forgotten on a reload, or when another tab changes the design.

## The rules, and what's proved

These are proved for every design, and for runs of presses of any length. The code is in site/src/rules.

1. **Press counts are the true shortest paths.** A command's way does run it, no fewer presses can, and a command has no count only if no presses can run it. The same goes for the ways to modes. (routes.stet, survey.stet, counts.stet)
2. **A locked command is never a step in a driving path,** not even the last. (`is_allowed` in routes.stet)
3. **Every mode with no way back to the map is flagged,** whether that's always or only while driving, and no other mode is called a trap. (review.stet)

It's also proved that a design always has its map and never refers to a missing mode or command, that filling a slot changes no other, and that a test drive ends in the mode that the search expects.

The proofs are about calls that return. That the search always ends, and never panics, is only tested.

## What's only tested

- Which mode a command leads to (`Design.mode_after`), which the proofs take as the meaning of a press. On small generated designs, the counts are compared with a separate search that tries every press.
- The other findings: buried commands, inconsistent buttons and things out of reach.
- The suggested fixes. Each is also tried on a copy of the design, and is offered only if it clears its finding. It may raise another.
- The worst-case column, the bars and the tree, and all that the page draws, saves and prints. Page tests read those back, and compare them with answers worked out by hand.

With 40 modes and 200 commands, a change took about 0.4 s when it was measured.

## The code

site/src/rules has plain functions and their claims, site/src/state has the design, the drive and the page's place, and site/src/views draws them.

The page uses Stet's look, icons, data_table, undo, uploads, tabs, dialog, combobox, menus, toasts, tooltips and shortcuts. It leaves out these parts:

- tree_view draws an indented outline, and the mode tree is a diagram with labeled branches.
- zoomable isn't needed, since the tree scrolls at a size that can be read.
- panes isn't used, since the review has one good width, and moves below the wheel on a phone.
