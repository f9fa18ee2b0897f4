# Screenshot Session Guide

A checklist for taking hundreds of preview images of an interface kit. It leads you through every combination of screen, theme, language and device, in an order that seldom changes the slow settings. It runs in the browser with no server, and keeps your kit and your progress there.

1. **Set up.** List your settings, their options and how long each takes to change. Add the combinations that are impossible, and choose how files are named, and which usual options are left out of their names.
2. **Plan.** Choose every combination, every pair of options, or as many pairs as it can fit in a time limit. Each choice shows what it takes and what it misses.
3. **Capture.** Make the switch that it shows, save the picture under the name that it gives, and press Captured (D). Skip (S) asks which switches you'd already made, and can skip a whole option.
4. **Check folder.** Paste the output of `ls`, `dir` or `tree`, or drop the files. It lists what's missing, misnamed or unexpected, and can bring the checklist into line. If you let your screenshot tool name the pictures, it gives you a script that renames them.

A first visit opens an example. The Kit menu starts your own, and saves or opens one as a file.

## The rules that it keeps

"Proved" means that Stet's prover has checked it for every input on which the code returns. The proofs stop at the page. None covers what's drawn, which values a button passes on, how session.stet joins the proved functions together, or saving. Page tests read those back.

| Rule | Proved | Only tested |
|-|-|-|
| Every required combination appears exactly once | On a full run, each possible combination is captured, skipped or waiting. No run has a shot twice, whether captured or waiting. | The table and the download that list them |
| An impossible one never appears | No run, full or shortened, has a shot that one of your rules applies to. Saving a rule rules out just the shots that have a ticked option in each row that has a tick, and leaves your other rules in force. | The dialog's boxes, and the sentence and count that describe a rule |
| Editing the kit keeps your rules | Unless you edit a rule, a shot whose options are all still there is as possible as it was. The rules stay as they are unless one has lost an option, and every such loss is detected. An option that stays, or is corrected to a label that no other has, keeps its id, and a new one never gets an id that the kit has used. If a kit lists no option twice, ignoring case and how accents are stored, no edit makes it do so. | That the notice of a loss is shown, and its counts. That an option or a setting that you type is added |
| No edit leaves a shot ticked under a new name unless you keep it | Unless you keep them, each shot that's ticked after an edit was ticked before it under the same name. There's a question exactly when a captured shot's name differs from that of the shot that it becomes. | The count, the list of names, and finding a name that another shot would get |
| An edit keeps your other settings, ticks and skips | A known setting stays known if its option is still there, unless that option, or the one that it was being switched to, is relabeled and you don't keep your shots. A shot remains if each of its options does, or was the only one of a removed setting, and it gains a new setting's first option. A remaining shot keeps its tick if its name is the same or you keep it, and its skip if its options are the same or you keep it. A retake stays one, and no tick or skip comes from nowhere. | What counts as relabeling. That the page then doubts just the settings whose switches the edit withdrew |
| Each has its own file name | Two different shots of a kit never get the same name, whichever options are usual. They have different numbers of words, or one word differs even when case and the way that accents are stored are ignored. No name is just an ending, such as .png. No name has a capital from A to Z, an ASCII space or control character, or any of `/ \ : * ? " < > \|`. None is one that Windows keeps for a device, such as aux.png. That holds for a kit from any file. | That whole names differ on a disk that ignores case in other alphabets. That nothing you type puts an invisible character in a name. The warning about a name that's too long |
| A usual option is left out of names | A name has the kit's word, and then the words of the shot's other options, in the parts' order. It has every word exactly when the shot has no usual option, nothing would be left, or another combination would have the same short words. An option that has been removed is never usual. An edit of just the names leaves your ticks, skips, settings and the start of your route as they were, if you keep your shots or no captured shot's name changes. | The kit's word, and that the parts are in the order that you chose. That your choice is saved. The notice of the shots that keep their full names. Which files are near misses |
| After a skip, the instructions start from the settings that you have | A skip changes only the settings that you said you'd switched. The instructions go from the recorded settings to the shot, with none missing and none needless. Only a capture, a skip or your correction puts a setting on an option, so Undo, an edit or opening a file can at most make one unknown. Abandoning a shot makes unknown just the settings that you were told to switch. Once the withdrawn switches are doubted, the new instructions set up their shot, whichever of the old switches you'd made. | That Undo, Bring back and Untick every shot abandon the shot that's up. That following the instructions on a simulated device sets up the shot, even if you do something else partway through them. Which version Undo goes back to |
| Each step leaves the rest alone | Retaking, bringing back and ticking off change just the shots that they're given, and no setting. Correcting a setting changes no other, and neither that nor choosing a goal changes a tick or a skip. After each of these, the next route is planned with the recorded settings. | Which shots the buttons give them |
| A shortened run names any valid pair that it leaves uncovered | The list names a pair, by its own options, exactly when some possible shot has it and none that you've captured or will be asked for does. A run of every pair only loses one if you've skipped every shot that has it. | That no pair is listed twice, the grid, and that the run is short. That a timed run fits its limit, shows no fewer pairs than the start of a full run would, and shows every pair if that run would fit |
| The folder check finds the gaps | A shot is reported missing exactly when it's wanted and its name isn't among the files. A full run wants every possible shot, and a shortened one those that are captured or to come. A file is unexpected exactly when it's no possible shot's. | Finding the names in a pasted listing, and guessing what an unexpected file was meant to be |
| No picture gets another shot's name | The waiting shots are the captured ones that no file was found for, in the order of your ticks, less any that you left out. Ordering loses no picture and repeats none. They go by time exactly when a time was read from every name, and are then sorted by what was read, as they are by number. The table pairs them first with first. The list that the script is written from has just those pairs and the misnamed files that have no rival, and is empty while the counts are found to differ. It gives no shot's name to two files, and no file an impossible shot's. | Reading times and numbers from names, and when they go by number. Which files are pictures, and which are a shot's. Comparing the counts. That the order of your ticks lasts. The retaken shots that are named |
| A script does no harm | None is made that would change a file's format, going by its ending. That's checked as each one is made. | Reading an ending. The script's text, and all that it does when it's run: see its limits, below |

One rule is checked at run time. Each word that's made from a label or from the kit's name is checked to be only letters, digits and hyphens, and the page stops that step with an error if it isn't. A test puts every Unicode character through that.

The order is a search, and its quality is only tested. On a full run, the slowest setting is put on each of its options just once. On a fresh run with no impossible combinations, no order is quicker. In other cases the route is good, but may not be the best.

Two tests run whole sessions on a simulated device, with Undo, edits of the kit and skips of a whole option. project.tests compares each step with a plain model, and following.tests goes by the page's own words.

### When a switch is withdrawn

You may already have made the switch that's showing. So when anything but Captured or Skip withdraws it, or changes the option that it leads to, that setting becomes "Not sure" and is given in full. That includes retakes, goals, edits of the kit, the folder check's buttons and correcting another setting. A switch that still stands is left as it is, and a setting that you correct yourself is believed. The doubt doesn't change which shot comes next.

A new label may stand for something else. So unless you keep your shots, relabeling an option makes its setting "Not sure" if it was on that option or being switched to it, even when nothing is asked. A change of case alone doesn't.

### Leaving the usual option out

Under File names in Set up, you can mark one option of each setting as its **usual** one. Its word and its underscore are then left out of every file name that's shown, copied, downloaded or put in a script, so shop_home_english.png becomes shop_home.png. Instructions and lists of options still give its label. No setting has one until you choose it. The choice is saved with the kit, outlasts a correction of the option's label, and goes if you remove the option.

Every shot still needs a name of its own, so a shot **keeps its full name** in two cases. Set up says how many do, and why.

- Another combination would get the same short name, even one that a rule hides. If Grid and Labels are both Off or On, and Off is usual for both, two shots would be shop_on.png. They stay shop_on_off.png and shop_off_on.png, while shop.png is still short.
- Nothing would be left, because the kit has no name and all of the shot's options are usual.

Check folder goes by the shorter names, and takes a shot's old, longer name for a near miss. A file that doesn't mention some setting is taken to have its usual option only if the rest of its name is accounted for: the kit's name or an earlier one, the options' words, marks such as @2x, (1), v2 and "copy", and a remark after a space, as in "shop_home - Kopie.png". So shop_home@2x.png is a misnamed shop_home.png, but IMG_1.png, shop_home_french.png and a name that has a date are pictures. So is shop_home_edited.png, since "edited" could be an option that you've removed.

If you change the usual option from English to Arabic, shop_home.png becomes the Arabic shot's name. So if you have the English one, you can't keep your shots through that. Clear the choice first, rename your files, and then choose again.

### When an edit changes file names

The page asks before any edit that changes a captured shot's file name: an option's label, the kit's name, the format, the order of the parts, a usual option, a new setting's first option, or removing a setting that has one option. It says how many shots that affects, counting any that a rule now hides.

- **Keep them** leaves them ticked, and then lists each old name beside its new one. Until you close that list, you can copy it, with a tab between the names, or download a script that renames the files. If the format changed, it says instead that the pictures need converting. Keeping isn't offered if a possible or captured shot would get the present name of a different captured one, and the page names one such file.
- **Take them again** unticks just the shots whose names change. They're retakes, so they stay in a shortened run.
- **Cancel** or Escape changes nothing. A reload, or a change in another tab, cancels too.

Your choice doesn't affect your rules. The edit and your choice are one step of Undo, which asks nothing. Nor does an edit that changes no captured shot's name. So correcting a usual option's label leaves its shots ticked, unless they have their full names.

For a new setting, keeping means that your captured and skipped shots had its first option. Keeping also carries ticks and skips over when you remove a setting that has one option. If you don't keep them, or aren't asked since no captured shot's name changes, the skipped shots come up again. Removing a setting that has several options unticks every shot, and removing one that has none loses nothing.

### Naming your pictures afterward

You can shoot first, and leave the names to Check folder. Nothing there that names pictures changes a tick, a setting or what the check finds.

- The **waiting shots** are the captured ones that have no file in the listing, exact or misnamed, in the order that you last ticked them. That order survives edits, Undo, reloads and saved files.
- The **pictures** are the unexpected files that the page has no guess for, and whose ending is the kit's format, in any case and with .jpeg as .jpg.
- If every picture's name has a date, year first, and a time, they go **by time**, minding AM and PM, with "(2)" after its plain twin. Otherwise, if the names differ only in one number, they go **by number**. There too "a (1).png" follows "a.png". Otherwise they keep **the listing's order**. The page says which it used.
- A table pairs them, first with first. If you dropped or chose the files, it shows each picture, which you can enlarge.
- A captured shot that a rule now hides keeps its place as "No longer needed", and its picture isn't renamed. If a file is already named for it, exactly or nearly, it isn't waiting, and that file is left alone.
- Misnamed files in the kit's format come last in the table, with their guessed names. While several of those resemble one shot, none of them is renamed.
- You can leave out any file or shot in the table, or all that are above it, and put them back. The rest are matched as if those weren't there, until the listing changes. So if you leave out a shot's only misnamed file, that shot waits for a picture.
- If there are both pictures and waiting shots, and their counts differ, you get both counts and the table, but no script. Whenever pictures are left over, the page names the shots that you've retaken whose files are listed, since you have to move the old versions away first.

The **script** is for Mac and Linux, or for Windows, and you run it in the pictures' folder. It skips and names any file that's absent, or whose new name something else has, and says how many it renamed. It takes every character of a name literally. It never overwrites or deletes a file, never gives a picture another format's ending, and changes nothing but the names that you were shown.

These are the limits.

- **The page trusts the order, and can't recognize a picture.** If you took one shot twice and missed another, the counts agree and the names between them are wrong. So they may be if the clock changed as you shot, if your tool reused a number, or if you ticked shots out of order. Drop the files and look before you run the script.
- It knows AM and PM in English, Chinese, Japanese and Korean. It reads any other time as on a 24-hour clock.
- **The script for Mac and Linux has only been run on Linux,** with dash and bash, by test/scripts.stet. A change of case alone has been tried once by hand, on an imitation of a disk that ignores case. There the file briefly ends in ".moving".
- **The script for Windows has never been run.** Tests only read its text and check its quoting.
- A script doesn't look in other folders. A pasted name that has a backslash or two spaces in a row is cut short, so the script won't find it. Dropped files keep their whole names.

## Worth knowing

- The page can't see your device. "Your settings now" shows what it believes, and you can correct that. After Undo, Bring back, Untick every shot or opening a file, it gives the doubtful settings in full. Those include any that it had just told you to switch.
- Times come from your own estimates, and so does a time limit. No clock runs.
- A shot that you ask to retake stays in a shortened run, even past its time limit.
- Correcting an option keeps its rules. Correcting it to another option's label removes it.
- There's no Redo. What Undo takes back is gone for good, and a reload ends Undo's history.
- Removing an option takes it out of your rules, and a rule goes when it loses all that it names of some setting. So it is when you remove a setting, even if you keep your shots. A notice says so. If you type the option again, it's a new one with no rules or ticks, so use Undo to get those back.
- If a saved file has a word that a disk would refuse, or take for another of that setting, it's spelled afresh from its label.
- An emoji is left out of a file name. A word that was saved with an emoji's invisible mark keeps it until you correct that option. A name that Windows keeps for a device gets an underscore, as in aux_.png.
- A file only counts if its name is exactly right, including its case. The folder that it's in is ignored. A listing doesn't always show where a name ends, so "a.png alias" and "latest.png -> a.png" both count as a.png. Nor does it show where one begins, so "notes.txt, a.png" doesn't count.
- A kit may have up to 20,000 combinations before its rules apply. At that size, planning takes a second or two, and each edit of the kit plans again to see which switches still stand. Pairing that many pictures takes about half a second. With usual options it can take a second or two, in a kit that has a dozen settings.

## Working on it

The page is written in Stet, whose pages are experimental. It has only been tried in Chromium.

    stet run --watch    # serves it at http://127.0.0.1:8080
    stet test           # runs the tests, some of them in Chromium
    stet test --scripts # also runs the rename script on real files
    stet prove          # proves the claims
    stet release        # writes the site to site/dist

The code is in site/src.

| Files | What they hold |
|-|-|
| kit, ruling, losses | A kit, its rules, and what an edit does to them |
| shots, checklist, words, names, readings | The shots that a kit needs, and their file names |
| switches, timing, ordering, pairs, covering, plan | Routes. The searches in ordering and covering only propose, and proved code decides |
| renames | What an edit does to captured shots and their names |
| progress, project, run | What's saved, and the run that follows from it |
| listing, audit, near_miss | The folder check |
| listed, sequence, matching | Which files are her pictures, their order, and their shots |
| script | The rename script. Its fixed parts are script.sh and script.ps1 |
| gaps, ribbon, shot_list, wording | What the views show, as plain values |
| session, shooting, folder, screens, commands | The page's state |
| app, views/ | The views, with their styles beside them |

It uses Stet's look, icons, tabs, dialogs, menus, toasts, tooltips, shortcuts, MultiSelect, uploads, data_table, sortable, zoomable and undo. Two parts that might have fit were left out. The grid of pairs is a triangular picture with no rows to sort, so it isn't a data_table. A rule is made with checkboxes and not a MultiSelect, so that each setting's options stay in a row of their own.
