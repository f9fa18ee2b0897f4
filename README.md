# Screenshot Session Guide

A checklist for taking hundreds of preview images of an interface kit. It leads you through every combination of screen, theme, language and device, in an order that seldom changes the slow settings. It runs in the browser with no server, and keeps your kit and your progress there.

1. **Set up.** List your settings, their options and how long each takes to change. Add the combinations that are impossible, and choose how files are named.
2. **Plan.** Choose every combination, every pair of options, or as many pairs as it can fit in a time limit. Each choice shows what it takes and what it misses.
3. **Capture.** Make the switch that it shows, save the picture under the name that it gives, and press Captured (D). Skip (S) asks which switches you'd already made, and can skip a whole option.
4. **Check folder.** Paste the output of `ls`, `dir` or `tree`, or drop the files. It lists what's missing, misnamed or unexpected, and can bring the checklist into line.

A first visit opens an example. The Kit menu starts your own, and saves or opens one as a file.

## The rules that it keeps

"Proved" means that Stet's prover has checked it for every input on which the code returns. No proof covers what's drawn, or which values a button passes on. Page tests read those back.

| Rule | Proved | Only tested |
|-|-|-|
| Every required combination appears exactly once | On a full run, each possible combination is captured, skipped or waiting. No run has a shot waiting twice, or waiting once it's captured. | That editing the kit keeps your rules and ticks |
| An impossible one never appears | No run, full or shortened, has a shot that one of your rules applies to. | Turning the boxes that you tick into a rule |
| Each has its own file name | Two different shots of a kit never get the same name. | That names have no spaces or characters that a disk refuses, and still differ on one that ignores case |
| After a skip, the instructions start from the settings that you have | A skip changes only the settings that you said you'd switched. The instructions go from the recorded settings to the shot, with none missing and none needless. | That following them on a simulated device always sets up the shot |
| A shortened run names any valid pair that it leaves uncovered | The uncovered pairs are exactly those that some possible shot has, and no shot of the run has. A run of every pair only loses one if you've skipped every shot that has it. | Grouping those pairs for display, that the run is short, and that it fits a time limit |

The order is a search, and its quality is only tested. On a full run, the slowest setting is put on each of its options just once. On a fresh run with no impossible combinations, no order is quicker. In other cases the route is good, but may not be the best. Reading a listing and comparing it with the kit is only tested too.

## Worth knowing

- The page can't see your device. "Your settings now" shows what it believes, and you can correct that. After Undo, or after opening a file, it gives the doubtful settings in full.
- Times come from your own estimates, and so does a time limit. No clock runs.
- A shot that you ask to retake stays in a shortened run, even past its time limit.
- Correcting an option keeps its ticks and rules, and changes its file names. Adding or removing a setting makes every shot a new one. A rule is removed when it loses all the options that it names of some setting.
- A file only counts if its name is exactly right, including its case. The folder that it's in is ignored.
- A kit may have up to 20,000 combinations before its rules apply. At that size, planning takes about a second.

## Working on it

The page is written in Stet, whose pages are experimental. It has only been tried in Chromium.

    stet run --watch    # serves it at http://127.0.0.1:8080
    stet test           # runs the tests, some of them in Chromium
    stet prove          # proves the claims
    stet release        # writes the site to site/dist

The code is in site/src.

| Files | What they hold |
|-|-|
| kit, shots, checklist, words, names | A kit, the shots that it needs, and their file names |
| switches, timing, ordering, pairs, covering, plan | Routes. The searches in ordering and covering only propose, and proved code decides |
| progress, project | What's saved |
| listing, audit | The folder check |
| gaps, ribbon, shot_list, wording | What the views show, as plain values |
| session, shooting, screens, commands | The page's state |
| app, views/ | The views, with their styles beside them |

It uses Stet's look, icons, tabs, dialogs, menus, toasts, tooltips, shortcuts, MultiSelect, uploads, data_table, sortable and undo. Two parts that might have fit were left out. The grid of pairs is a triangular picture with no rows to sort, so it isn't a data_table. A rule is made with checkboxes and not a MultiSelect, so that each setting's options stay in a row of their own.
